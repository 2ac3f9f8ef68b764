// The five days of a game, and what makes each one different.

pub const ticks_per_second = 60
pub const ticks_per_day = 75 * ticks_per_second
pub const last_day = 5

pub type Day = Int where 1 <= it <= last_day

// `hunger` is how much of a full belly of 100 the day burns. `scarcity` is how many fewer parasites
// each client brings, and `sway` scales how far the clients drift.
pub table Tide | title: Str       | hunger: u8 | scarcity: Int | sway: F64 | shoals: Size {
  calm         | "Flat calm"      | 55         | 0             | 0.6       | 2
  swell        | "A rising swell" | 95         | 0             | 1.2       | 2
  cold         | "A cold current" | 125        | 0             | 0.9       | 2
  lean         | "The lean tide"  | 110        | 3             | 0.9       | 3
  clear        | "Clear water"    | 125        | 2             | 1.1       | 1
}

pub fn Tide.on(day: Day) -> Tide { Tide.all[day - 1] }

pub table forecast(tide: Tide) -> Str {
  :calm  => "The water is still, and nobody has met you yet."
  :swell => "Your clients will sway, so mind where you nip."
  :cold  => "The cold will make you hungry much faster."
  :lean  => "Parasites will be scarce, and there'll be three shoals to hide behind."
  :clear => "There'll be little to eat, and only one shoal to hide behind."
}
