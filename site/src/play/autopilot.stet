// An honest cleaner that plays by itself, and serves visitors first as real wrasses do.
import ../rules/belly { Food }
import ./reef { Vector }
import ./shift { Shift }

pub fn next_nip(today: Shift) -> Vector? {
  client = today.swimmers[try today.served()]
  for other in today.swimmers {
    is_more_urgent = client.fish.is_local() and not other.fish.is_local()
    if is_more_urgent and other.is_called_at(other.pose.center) { return other.pose.center }
  }

  places_of(today, :parasite).min_by(place => (place - today.wrasse.position).length())
}

// Where this food can be had right now.
pub fn places_of(today: Shift, food: Food) -> List<Vector> {
  client = today.swimmers.first_where(swimmer => swimmer.is_ready()) else return []
  morsels = client.skin.morsels.filter(morsel => morsel.food == food and not morsel.is_eaten)
  morsels.map(morsel => client.place_of(morsel))
}
