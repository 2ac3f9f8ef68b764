// The colors that carry a meaning, on the reef and on the map alike.
import ../rules/opinion { Opinion }

pub const good: Literal = "#5ff0b8"
pub const bad: Literal = "#ff6f7d"
pub const sight: Literal = "#fff2b0"

pub fn of_impression(impression: Int) -> Literal {
  if impression > 0 { good } else { bad }
}

pub table of_opinion(opinion: Opinion) -> Literal {
  :shunning => bad
  :wary     => "#ffb65c"
  :curious  => "#c4d6e4"
  :trusting => "#72cdff"
  :devoted  => good
}
