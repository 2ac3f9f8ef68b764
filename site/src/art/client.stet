// A client fish. Its parts are drawn about the origin, facing right, and its pose puts them in
// place.
import browser
import math { pi }
import ../play/body { Build, Pose }
import ../play/reef { Vector, at }
import ../rules/fish { Fish, Species }
import ./brush { Pen, curve, disc, line, oval, shape, toward }
import ./markings { Colors }

// `gaze` is the place on the reef that the fish is looking at.
pub fn draw(pen: Pen, fish: Fish, pose: Pose, gaze: Vector, is_cross: Bool = false) {
  (build, colors) = (body.build_of(fish.species), markings.colors_of(fish))
  pen.save()
  pen.translate(pose.center.x, pose.center.y)
  pen.rotate(pose.tilt)
  pen.scale(pose.scale * pose.facing, pose.scale)

  draw_fins(pen, fish.species, build, pose.stroke, colors.fins)
  draw_body(pen, fish, build, pose.stroke)
  draw_mouth(pen, fish.species, build.point(1.0, 0.0, pose.stroke), pose.stroke, colors)
  look = (gaze - pose.locate(build.eye(pose.stroke))).normalize_or_zero() * at(pose.facing, 1.0)
  draw_eye(pen, build.eye(pose.stroke), 6.0 + build.depth * 0.11, look, colors, is_cross)
  pen.restore()
}

fn draw_body(pen: Pen, fish: Fish, build: Build, stroke: F64) {
  colors = markings.colors_of(fish)

  // The points crowd toward the nose, where the outline turns most sharply.
  back = curve(36, t => build.point((t * pi / 2.0).sin(), -1.0, stroke))
  belly = curve(36, t => build.point((t * pi / 2.0).cos(), 1.0, stroke))
  brush.trace_through(pen, back + belly)
  pen.fill_style =
    brush.top_to_bottom(pen, -build.depth * 0.7, build.depth * 1.1, [colors.back, colors.belly])
  pen.fill()

  pen.save()
  pen.clip()
  markings.draw(pen, fish, build, stroke)
  line(pen, back, "#ffffff30", build.depth * 0.2)
  line(pen, belly, "#06284526", build.depth * 0.3)
  pen.restore()
  if fish.species == :eel { return }

  gill = curve(10, t => build.point(0.79 - 0.05 * (t * pi).sin(), 1.25 * t - 0.5, stroke))
  line(pen, gill, "#10203a50", 3.0)
  draw_fan(
    pen,
    build.point(0.72, 0.1, stroke),
    pi - 0.15 + 0.25 * (stroke * 1.6).sin(),
    0.36,
    62.0,
    0.0,
    colors.fins,
  )
}

fn draw_fins(pen: Pen, species: Species, build: Build, stroke: F64, color: Str) {
  if species == :eel {
    draw_crest(pen, build, stroke, (0.0, 0.84), -15.0, color)
    draw_crest(pen, build, stroke, (0.0, 0.5), 12.0, color)
    return
  }

  draw_crest(pen, build, stroke, (0.13, 0.76), -32.0, color)
  draw_crest(pen, build, stroke, (0.13, if species == :tang { 0.6 } else { 0.38 }), 30.0, color)
  draw_fan(pen, build.point(0.68, 0.85, stroke), 2.25 + 0.1 * stroke.sin(), 0.25, 56.0, 0.0, color)
  fork = if species == :grouper { 0.0 } else { 0.28 }
  draw_fan(
    pen,
    build.point(0.0, 0.0, stroke) + at(build.tail_depth * 1.5, 0.0),
    pi - 0.1 * stroke.sin(),
    0.58,
    76.0 + build.tail_depth * 1.5,
    fork,
    color,
  )
}

// A long fin that runs along part of the back, or along the belly if its height is positive.
fn draw_crest(pen: Pen, build: Build, stroke: F64, span: (F64, F64), height: F64, color: Str) {
  rays = 24
  roots =
    curve(rays, t => build.point(span.0 + (span.1 - span.0) * t, 0.95 * height.sign(), stroke))
  tips = List.filled_by(rays + 1, ray => {
    rise = (pi * F64(ray) / F64(rays)).sin().abs().pow(0.35)
    roots[ray] + at(-0.5 * height.abs(), height + 1.5 * (stroke * 2.0 + F64(ray)).sin()) * rise
  })

  shape(pen, roots + tips.reversed(), color)
  for ray in 1..rays by 2 { line(pen, [roots[ray], tips[ray]], "#10203a30", 1.6) }
}

// A fin that spreads from one point. `fork` is how much shorter it is in the middle.
fn draw_fan(pen: Pen, root: Vector, angle: F64, spread: F64, length: F64, fork: F64, color: Str) {
  tips = curve(
    10,
    t => root + toward(angle + spread * (2.0 * t - 1.0)) * (length * (1.0 - fork * (pi * t).sin())),
  )
  shape(pen, tips + [root], color)
  for tip in tips { line(pen, [root, tip], "#10203a26", 1.5) }
}

fn draw_mouth(pen: Pen, species: Species, nose: Vector, stroke: F64, colors: Colors) {
  gape = 2.0 + 2.0 * (stroke * 0.7).sin()
  match species {
    :grouper => {
      corner = nose + at(-50.0, 24.0)
      shape(pen, [nose, corner, nose + at(0.0, 10.0 + gape)], "#35101f")
      line(pen, [nose + at(-2.0, -2.0), corner], colors.fins, 7.0)
      line(pen, [nose + at(-1.0, 10.0 + gape), corner + at(0.0, 3.0)], colors.belly, 9.0)
    }
    :eel => {
      shape(
        pen,
        [nose + at(-0.5, 0.0), nose + at(-46.0, 7.0), nose + at(-5.0, 7.0 + gape)],
        "#35101f",
      )
      for tooth in 1..=4 {
        gum = nose + at(-7.0, 1.05) * F64(tooth)
        shape(pen, [gum + at(2.0, 0.0), gum + at(-1.0, 5.5), gum + at(-2.5, 0.0)], "#ffffff")
      }
    }
    :parrotfish => {
      oval(pen, nose + at(-8.0, 10.0 + gape), at(13.0, 8.0), "#c9e6e0", angle: -0.3)
      oval(pen, nose + at(-6.0, -2.0), at(15.0, 10.0), "#f2fffa", angle: 0.45)
    }
    :sweetlips | :tang => {
      radii = if species == :tang { at(10.0, 5.0) } else { at(17.0, 7.5) }
      oval(pen, nose + at(-6.0, 6.0 + gape), radii, colors.fins, angle: 0.15)
      oval(pen, nose + at(-4.0, -3.0), radii, colors.fins, angle: -0.25)
    }
  }
}

fn draw_eye(pen: Pen, eye: Vector, size: F64, look: Vector, colors: Colors, is_cross: Bool) {
  disc(pen, eye, size + 2.5, "#10203a70")
  disc(pen, eye, size, "#fffbea")
  pupil = eye + look * (size * 0.36)
  disc(pen, pupil, size * 0.58, "#101828")
  disc(pen, pupil + at(0.2, -0.22) * size, size * 0.17, "#ffffff")
  if not is_cross { return }

  lid = curve(8, t => eye + toward(pi + 0.55 + 2.65 * t) * (size + 2.5))
  shape(pen, lid, colors.back)
  line(pen, [lid[0], lid[8]], "#101828", size * 0.25)
}
