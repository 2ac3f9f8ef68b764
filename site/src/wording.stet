// How the page puts things into words.
import ./rules/fish { Fish }

pub fn signed(number: Int) -> Text {
  if number > 0 { "+{number}" } else if number < 0 { "−{-number}" } else { "0" }
}

// Such as "Gus, Pia and Dot".
pub fn names(group: [Fish]) -> Text {
  last = group.last() else return "nobody"
  others = group[..group.size - 1].map(fish => fish.title).join(", ")
  if others.is_empty() { "{last.title}" } else { "{others} and {last.title}" }
}

expect [3, 0, -8].map(signed).join(" ") == "+3 0 −8"
expect names([:gus]) == "Gus"
expect names([:gus, :pia, :dot]) == "Gus, Pia and Dot"
