// Small strokes that all the drawings share.
import browser
import math { tau }
import ../play/reef { Vector, at }
import ./easel { Easel }

pub type Pen = CanvasRenderingContext2D

// Gives the canvas enough pixels for this screen, and returns a pen that draws in the given units.
pub fn prepare(canvas: HTMLCanvasElement, width: F64, height: F64) -> Pen? {
  density = (F64(Window.size().0) * window.device_pixel_ratio / width).clamp(1.0, 2.0)
  pixels = (width * density).round().to_int_clamped(1, 4096)
  if canvas.width != pixels {
    canvas.width = pixels
    canvas.height = (height * density).round().to_int_clamped(1, 4096)
  }

  pen = try Easel.pen_for(canvas)
  pen.set_transform(density, 0, 0, density, 0, 0)
  pen.line_cap = :round
  pen.line_join = :round
  pen
}

// A number from 0 to 1 that looks random, but is the same in every frame.
pub fn scatter(index: Int, salt: Int) -> F64 {
  ((F64(index) * 12.9898 + F64(salt) * 78.233).sin() * 43758.5453).floor_mod(1.0)
}

pub fn toward(angle: F64) -> Vector { at(angle.cos(), angle.sin()) }

pub fn disc(pen: Pen, center: Vector, radius: F64, color: Str) {
  oval(pen, center, at(radius, radius), color)
}

pub fn oval(pen: Pen, center: Vector, radii: Vector, color: Str, angle: F64 = 0.0) {
  pen.fill_style = color
  pen.begin_path()
  pen.ellipse(center.x, center.y, radii.x, radii.y, angle, 0, tau)
  pen.fill()
}

pub fn ring(pen: Pen, center: Vector, radius: F64, color: Str, width: F64) {
  pen.begin_path()
  pen.arc(center.x, center.y, radius, 0, tau)
  stroke(pen, color, width)
}

// A soft light. Its color is written as in "#ffcc00", so that it can fade to nothing.
pub fn glow(pen: Pen, center: Vector, radius: F64, color: Str, strength: u8) {
  light = pen.create_radial_gradient(center.x, center.y, 0, center.x, center.y, radius)
  light.add_color_stop(0, "{color}{strength.hex(2)}")
  light.add_color_stop(1, "{color}00")
  pen.fill_style = light
  pen.fill_rect(center.x - radius, center.y - radius, 2.0 * radius, 2.0 * radius)
}

pub fn line(pen: Pen, points: [Vector], color: Str, width: F64) {
  trace_through(pen, points)
  stroke(pen, color, width)
}

pub fn shape(pen: Pen, points: [Vector], color: Str) {
  trace_through(pen, points)
  pen.fill_style = color
  pen.fill()
}

pub fn trace_through(pen: Pen, points: [Vector]) {
  pen.begin_path()
  for point in points { pen.line_to(point.x, point.y) }
}

pub fn stroke(pen: Pen, color: Str, width: F64) {
  pen.stroke_style = color
  pen.line_width = width
  pen.stroke()
}

// The points of a curve, which is given as a function of a number from 0 to 1.
pub fn curve(steps: Size, point_at: fn(F64) -> Vector) -> List<Vector> {
  List.filled_by(steps + 1, step => point_at(F64(step) / F64(steps)))
}

pub fn top_to_bottom(pen: Pen, top: F64, bottom: F64, colors: [Str]) -> CanvasGradient {
  gradient = pen.create_linear_gradient(0, top, 0, bottom)
  for i, color in colors {
    gradient.add_color_stop(F64(i) / F64(colors.size - 1), color)
  }

  gradient
}

// Centered words, with a dark edge that keeps them readable on anything.
pub fn write(pen: Pen, words: Str, center: Vector, size: Int, color: Str) {
  pen.font = "700 {size}px system-ui, sans-serif"
  pen.text_align = :center
  pen.text_baseline = :middle
  pen.stroke_style = "#06223ae0"
  pen.line_width = F64(size) * 0.28
  pen.stroke_text(words, center.x, center.y)
  pen.fill_style = color
  pen.fill_text(words, center.x, center.y)
}
