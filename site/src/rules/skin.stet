// What there is to eat on a client during one visit.
import ./belly { Belly, Food }

// `site` numbers the places on a body where a morsel can sit.
pub data Morsel { food: Food, site: Size, is_eaten: Bool = false }

pub type Skin { pub readonly morsels: List<Morsel> }
  claim every method { @remains_of(old self) }

// No morsel has been added, moved or swapped, and none that had been eaten has come back.
pub spec fn Skin.remains_of(self, earlier: Skin) -> Bool {
  @morsels.size == earlier.morsels.size and every i, morsel in earlier.morsels {
    @morsels[i] == morsel or @morsels[i] == Morsel { ..morsel, is_eaten: true }
  }
}

pub fn Skin.new(parasite_sites: [Size], slime_sites: [Size]) -> Skin {
  parasites = parasite_sites.map(site => Morsel { food: :parasite, site })
  Skin { morsels: parasites + slime_sites.map(site => Morsel { food: :slime, site }) }
}

// Moves a morsel into the belly and returns what it was, or returns none if it has already gone.
pub fn Skin.feed(edit self, index: Size, edit belly: Belly) -> Food? {
  require index < @morsels.size

  spec morsel = old @morsels[index]
  claim if morsel.is_eaten {
    result is none and belly == old belly
  } else {
    result == morsel.food
      and belly.percent() == min((old belly).percent() + morsel.food.worth, 100)
      and belly.total() == (old belly).total_after(morsel.food.worth)
  }

  claim @morsels[index] == Morsel { ..morsel, is_eaten: true }
  claim every i, other in old @morsels { i == index or @morsels[i] == other }

  // Each meal is counted against what the client brought, so there can't be more meals than that.
  claim every food: Food {
    @eaten(food) == (old self).eaten(food) + (if result == food { 1 } else { 0 })
  }

  claim every food: Food {
    @eaten(food) <= @brought(food) and @brought(food) == (old self).brought(food)
  }

  if @morsels[index].is_eaten { return none }
  @morsels[index].is_eaten = true
  belly.fill(@morsels[index].food)
  @morsels[index].food
}

pub fn Skin.brought(self, food: Food) -> Size { @morsels.count(morsel => morsel.food == food) }

pub fn Skin.eaten(self, food: Food) -> Size {
  @morsels.count(morsel => morsel.food == food and morsel.is_eaten)
}

pub fn Skin.parasites_left(self) -> Int { @brought(:parasite) - @eaten(:parasite) }
