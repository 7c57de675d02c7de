// What all the painters share. The picture's y runs down from the top, and heights run up.
import browser
import math { tau }
import ../rules/field { Point }

pub const picture_width = F64(field.width)
pub const picture_height = 680.0
pub const ground_y = 634.0

pub const cream = "#fff3d6"
pub const gold = "#ffc94d"
pub const red = "#e5484d"
pub const mint = "#5eead4"
pub const night = "#1b1436"

pub fn y_of(height: F64) -> F64 { ground_y - height }

pub fn disc(pen: CanvasRenderingContext2D, x: F64, y: F64, radius: F64, color: Str) {
  pen.fill_style = color
  pen.begin_path()
  pen.arc(x, y, radius, 0, tau)
  pen.fill()
}

pub fn ring(pen: CanvasRenderingContext2D, x: F64, y: F64, radius: F64, color: Str, width: F64) {
  pen.begin_path()
  pen.arc(x, y, radius, 0, tau)
  outline(pen, color, width)
}

// Strokes the current path.
pub fn outline(pen: CanvasRenderingContext2D, color: Str, width: F64) {
  pen.stroke_style = color
  pen.line_width = width
  pen.stroke()
}

pub fn dashes(pen: CanvasRenderingContext2D, color: Str, width: F64, dash: F64, gap: F64) {
  pen.save()
  pen.set_line_dash([dash, gap])
  outline(pen, color, width)
  pen.restore()
}

pub fn add_segment(pen: CanvasRenderingContext2D, x1: F64, y1: F64, x2: F64, y2: F64) {
  pen.move_to(x1, y1)
  pen.line_to(x2, y2)
}

pub fn add_line(pen: CanvasRenderingContext2D, points: [Point]) {
  for i, point in points {
    y = y_of(point.height)
    if i == 0 { pen.move_to(point.x, y) } else { pen.line_to(point.x, y) }
  }
}

// Fills a shape that's written as an SVG path.
pub fn shape(pen: CanvasRenderingContext2D, path: Str, color: Str) {
  pen.fill_style = color
  pen.fill(Path2D(path))
}

pub fn glow(pen: CanvasRenderingContext2D, x: F64, y: F64, radius: F64, hue: Int, strength: F64) {
  light = pen.create_radial_gradient(x, y, 0, x, y, radius)
  light.add_color_stop(0, "hsl({hue} 95% 72% / {strength})")
  light.add_color_stop(1, "hsl({hue} 95% 72% / 0)")
  pen.fill_style = light
  pen.fill_rect(x - radius, y - radius, 2.0 * radius, 2.0 * radius)
}

pub fn write(
  pen: CanvasRenderingContext2D,
  words: Str,
  x: F64,
  y: F64,
  color: Str,
  size: Int = 15,
) {
  pen.font = "bold {size}px Georgia, serif"
  pen.fill_style = color
  pen.fill_text(words, x, y)
}

// Words on a small board, which is centered on x and y.
pub fn sign(pen: CanvasRenderingContext2D, words: Str, x: F64, y: F64, board: Str, ink: Str) {
  pen.font = "bold 15px Georgia, serif"
  width = pen.measure_text(words).width + 16.0
  pen.fill_style = board
  pen.begin_path()
  pen.round_rect(x - width / 2.0, y - 11.0, width, 21, 5)
  pen.fill()
  write(pen, words, x, y, ink)
}

// A number from 0 to 1 that looks random, but is the same in every frame.
pub fn scatter(seed: Int) -> F64 { (F64(seed * seed + 1).sin() * 43758.5453).floor_mod(1.0) }
