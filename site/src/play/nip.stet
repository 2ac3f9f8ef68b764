// A nip, from the press that orders it until the wrasse lands it.
import ../rules/fish { Fish }
import ../rules/tide { ticks_per_second }
import ./reef { Vector }

// What a nip takes is settled as it's ordered, and only its aim follows the client after that.
// Otherwise the client could drift while the wrasse is on its way, and turn an honest nip into a
// bite.
pub data Nip { aim: Vector, quarry: Quarry?, is_repeat: Bool = false }

// The morsel that a nip was aimed at, and how far off its middle the aim was.
pub data Quarry { fish: Fish, morsel: Size, offset: Vector }

// Where a click, a tap or Space was aimed, and how many steps ago. It's kept apart from the nip,
// since it outlasts that, and since a press that orders no nip can be repeated too.
pub data Press { place: Vector, age: Int = 0 }

const repeat_steps = ticks_per_second / 2
const repeat_reach = 30.0

pub fn Press.is_repeated_at(self, place: Vector) -> Bool {
  @age < repeat_steps and (place - @place).length() <= repeat_reach
}
