// A past incident. The eyes, the covers and the deed are just where they were recorded, and the
// bodies are sketched round them.
import ../play/body { Pose }
import ../play/reef { at }
import ../play/swimmer { distant_scale }
import ../rules/incident { Incident, Onlooker }
import ./brush { Pen }
import ./cleaner
import ./client
import ./cover
import ./scenery
import ./sightlines
import ./tones

pub fn draw(pen: Pen, incident: Incident) {
  place = reef.place_of(incident.place)
  rocks = reef.rocks_at(incident.venue)
  scenery.draw_backdrop(pen, incident.venue)
  for rock in incident.covers.filter(it => rocks.has(it)) {
    cover.draw_rock(pen, rock, scenery.stone_at(incident.venue))
  }

  for onlooker in incident.onlookers {
    is_cross = incident.impression_on(onlooker.fish) < 0
    client.draw(pen, onlooker.fish, onlooker_pose(onlooker), place, is_cross: is_cross)
  }

  client.draw(pen, incident.client, client_pose(incident), place, is_cross: incident.deed.felt < 0)
  for shoal in incident.covers.filter(it => not rocks.has(it)) { cover.draw_shoal(pen, shoal, 0.0) }
  sightlines.draw(pen, incident, weight: 2.4)
  for onlooker in incident.onlookers {
    // A fish may be half out of the picture, but its name is kept inside.
    below = onlooker_pose(onlooker).center + at(0.0, 68.0)
    label = at(below.x.clamp(95.0, reef.width - 95.0), below.y)
    brush.write(pen, onlooker.fish.title, label, 38, "#ffffff")
  }

  if incident.deed is :cleaned | :bit {
    cleaner.draw_wrasse(pen, Pose { center: place, scale: 1.4 })
  }

  brush.ring(pen, place, 34.0, "#06223a", 15.0)
  brush.ring(pen, place, 34.0, tones.of_impression(incident.deed.felt), 9.0)
}

fn onlooker_pose(onlooker: Onlooker) -> Pose {
  eye = reef.place_of(onlooker.eye)
  facing = if eye.x < reef.station.x { 1.0 } else { -1.0 }
  centered = Pose { center: at(0.0, 0.0), scale: distant_scale, facing }
  Pose { ..centered, center: eye - centered.locate(body.build_of(onlooker.fish.species).eye(0.0)) }
}

fn client_pose(incident: Incident) -> Pose {
  place = reef.place_of(incident.place)
  is_in_line = (place - reef.station).length() > 250.0  // That's about halfway to the berths.
  if incident.deed == :ignored and is_in_line {
    return Pose { center: place, scale: distant_scale }
  }

  Pose { center: at(reef.station.mix(place, 0.3).x, place.y) }
}
