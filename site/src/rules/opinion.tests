import ./samples

test "a bite is felt by the client, seen by those with a clear view, and unknown to the rest" {
  bite = samples.incident(:bit, :gus, seen_by: [:pia], hidden_from: [:dot])
  expect [Fish.gus, :pia, :dot, :rio].map(fish => trust_of(fish, [bite])) == [-8, -5, 0, 0]
  expect [Fish.gus, :pia, :dot].map(fish => will_return(fish, [bite])) == [false, false, true]
  expect bite.witnesses() == [Fish.pia] and bite.unaware() == [Fish.dot]
}

test "a client isn't also its own witness, and nobody sees a deed twice" {
  bite = samples.incident(:bit, :gus, seen_by: [:gus, :pia, :pia])
  expect trust_of(:gus, [bite]) == -8 and trust_of(:pia, [bite]) == -5
}

test "a fish that stays away is won back by seeing honest work" {
  bite = samples.incident(:bit, :gus, seen_by: [:dot])
  cleaning = samples.incident(:cleaned, :pia, seen_by: [:dot])
  expect opinion_of(:dot, [bite]) == :shunning
  expect opinion_of(:dot, [bite, cleaning]) == :wary
}

test "a fish that knows nothing of the cleaner gives it a try" (fish: Fish) {
  expect opinion_of(fish, []) == :curious
}

test "each opinion begins at its own level of trust" {
  opinions = [-5, -4, -1, 0, 4, 5, 11, 12].map(trust => Opinion.of(trust).name)
  expect opinions.join(" ") == "shunning wary wary curious curious trusting trusting devoted"
}

test "each deed has its own weight, felt and seen" {
  weights = [incident.Deed.cleaned, :bit, :rushed, :ignored].map(deed => {
    done = samples.incident(deed, :pia, seen_by: [:dot])
    (trust_of(:pia, [done]), trust_of(:dot, [done]))
  })

  expect weights == [(3, 1), (-8, -5), (-2, -1), (-2, -1)]
}
