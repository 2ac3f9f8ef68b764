// Where a fish drifts to, for tests to share.
import ../rules/fish { Fish }
import ./swimmer { Errand, Swimmer }

// The fish at every tenth of a second for 40 seconds, once it has settled. Day 2 sways the most.
pub fn hovering(fish: Fish, errand: Errand, heading: F64) -> List<Swimmer> {
  var swimmer = Swimmer { ..Swimmer.passer_by(fish), errand, heading }, poses = List<Swimmer>()
  for tick in 0..44 * 60 {
    swimmer.swim(:swell, F64(tick) / 60.0)
    if tick >= 4 * 60 and tick % 6 == 0 { poses.push(swimmer) }
  }

  poses
}
