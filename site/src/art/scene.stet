// The whole picture of a day at the station, from back to front.
import browser
import ../play/body { Pose }
import ../play/reef
import ../play/shift { Shift }
import ../play/swimmer { Swimmer }
import ../play/wrasse { Wrasse }
import ../rules/tide { ticks_per_day }
import ../rules/venue { Venue }
import ./brush { Pen }
import ./cleaner
import ./client
import ./cover
import ./scenery
import ./sightlines
import ./signs

// The part of the picture that never moves. Painting it just once nearly halves the time of a
// frame. The rocks are in it, so they're behind every fish and never cover a client.
pub type Still { venue: Venue? = none, canvas: HTMLCanvasElement }

pub fn Still.new() -> Still {
  canvas = document.create_element("canvas")

  // A reset of the graphics wipes it. With no width it fits nothing, so it's painted again.
  canvas.on_contextrestored(_ => canvas.width = 0)
  Still { canvas }
}

// Paints it, unless it already shows this place at the size of that canvas.
pub fn Still.fit(edit self, canvas: HTMLCanvasElement, venue: Venue) {
  if @canvas.width == canvas.width and @venue == venue { return }
  pen = brush.prepare(@canvas, reef.width, reef.height) else return
  draw_still(pen, venue)
  @venue = venue
}

// The place with nobody in it.
pub fn draw_view(pen: Pen, venue: Venue) {
  draw_still(pen, venue)
  scenery.draw_swaying(pen, venue, 0.0)
}

fn draw_still(pen: Pen, venue: Venue) {
  scenery.draw_backdrop(pen, venue)
  for rock in reef.rocks_at(venue) { cover.draw_rock(pen, rock, scenery.stone_at(venue)) }
  scenery.draw_corals(pen, venue)
}

// `seconds` only moves things that don't affect the game, such as the seagrass.
pub fn draw(pen: Pen, still: Still, today: Shift, seconds: F64) {
  stamp(pen, still.canvas)
  scenery.draw_plankton(pen, seconds)
  for swimmer in today.swimmers.sorted_by(swimmer => swimmer.pose.scale) {
    draw_swimmer(pen, today, swimmer, seconds)
  }

  for shoal in reef.shoals(today.tide(), today.seconds()) { cover.draw_shoal(pen, shoal, seconds) }
  scenery.draw_swaying(pen, today.venue, seconds)
  draw_dusk(pen, F64(today.ticks) / F64(ticks_per_day))
  if today.exposure() is some(incident) { sightlines.draw(pen, incident) }
  for swimmer in today.swimmers { signs.draw_name_tag(pen, today, swimmer) }
  cleaner.draw_wrasse(pen, pose_of(today.wrasse, seconds))
  for cue in today.cues { signs.draw_cue(pen, cue) }
}

fn stamp(pen: Pen, still: HTMLCanvasElement) {
  pen.save()
  pen.reset_transform()
  pen.draw_image(still, 0, 0)
  pen.restore()
}

fn draw_swimmer(pen: Pen, today: Shift, swimmer: Swimmer, seconds: F64) {
  is_cross = today.opinion_of(swimmer.fish) is :wary | :shunning or swimmer.skin.eaten(:slime) > 0
  client.draw(pen, swimmer.fish, swimmer.pose, today.wrasse.position, is_cross: is_cross)
  scale = swimmer.pose.scale
  for morsel in swimmer.skin.morsels {
    (place, phase) = (swimmer.place_of(morsel), seconds + F64(morsel.site) * 7.3)
    match morsel.food {
      :parasite => if not morsel.is_eaten { cleaner.draw_parasite(pen, place, scale, phase) }
      :slime if morsel.is_eaten => cleaner.draw_wound(pen, place, scale)
      :slime => if swimmer.errand == :served { cleaner.draw_slime(pen, place, scale, phase) }
    }
  }
}

fn pose_of(wrasse: Wrasse, seconds: F64) -> Pose {
  climb = (wrasse.velocity.y * wrasse.facing / 14.0).clamp(-0.9, 0.9)
  Pose {
    center: wrasse.position,
    facing: wrasse.facing,
    tilt: if wrasse.is_dazed() { seconds * 7.0 } else { climb },
    stroke: seconds * 13.0,
  }
}

// The water darkens over the last fifth of the day.
fn draw_dusk(pen: Pen, progress: F64) {
  if progress <= 0.8 { return }
  pen.fill_style = "rgb(34 16 74 / {((progress - 0.8) * 2.0).to_fixed(3)})"
  pen.fill_rect(0, 0, reef.width, reef.height)
}
