// The fair at dusk. It's all dim, so that none of it is mistaken for a part of the puzzle.
import browser
import math { tau }
import ./brush {
  add_segment, disc, glow, ground_y, outline, picture_height, picture_width, ring, scatter, shape,
}

pub fn paint(pen: CanvasRenderingContext2D, seconds: F64) {
  sky(pen)
  stars(pen, seconds)
  hills(pen, 92.0, 0.0, "#5a3468")
  big_wheel(pen, 1010.0, seconds)
  hills(pen, 44.0, 2.0, "#3d2857")
  for i, x in [395.0, 520.0, 630.0, 770.0, 880.0, 1150.0] {
    tent(pen, x, 0.55 + scatter(i + 3) * 0.5)
  }

  pen.fill_style = "#191330"
  pen.fill_rect(0, ground_y, picture_width, picture_height - ground_y)
}

fn sky(pen: CanvasRenderingContext2D) {
  dusk = pen.create_linear_gradient(0, 0, 0, ground_y)
  dusk.add_color_stop(0, "#151339")
  dusk.add_color_stop(0.5, "#2f2462")
  dusk.add_color_stop(0.8, "#6d3672")
  dusk.add_color_stop(1, "#d9776a")
  pen.fill_style = dusk
  pen.fill_rect(0, 0, picture_width, ground_y)
}

fn stars(pen: CanvasRenderingContext2D, seconds: F64) {
  for i in 0..70 {
    shine = 0.35 + 0.2 * (seconds * 1.3 + F64(i)).sin()
    (x, y) = (scatter(i) * picture_width, scatter(i + 100) * 380.0)
    disc(pen, x, y, 0.6 + scatter(i + 200), "rgb(255 244 220 / {shine})")
  }
}

fn hills(pen: CanvasRenderingContext2D, height: F64, phase: F64, color: Str) {
  pen.fill_style = color
  pen.begin_path()
  pen.move_to(0, ground_y)
  for i in 0..=60 {
    x = F64(i) * picture_width / 60.0
    pen.line_to(x, ground_y - height - 18.0 * (x / 150.0 + phase).sin() - 7.0 * (x / 61.0).sin())
  }

  pen.line_to(picture_width, ground_y)
  pen.fill()
}

fn big_wheel(pen: CanvasRenderingContext2D, x: F64, seconds: F64) {
  (y, radius, iron) = (ground_y - 165.0, 118.0, "#3d2857")
  ring(pen, x, y, radius, iron, 4.0)
  ring(pen, x, y, radius * 0.7, iron, 2.0)
  shape(pen, "M{x} {y - 8.0} l58 170 h-10 l-48 -145 l-48 145 h-10 z", iron)
  for spoke in 0..14 {
    angle = F64(spoke) * tau / 14.0 + seconds * 0.05
    (tip_x, tip_y) = (x + radius * angle.cos(), y + radius * angle.sin())
    pen.begin_path()
    add_segment(pen, x, y, tip_x, tip_y)
    outline(pen, iron, 2.0)
    disc(pen, tip_x, tip_y + 10.0, 9.0, iron)
    disc(pen, tip_x, tip_y, 2.0, "hsl({spoke * 51} 90% 78% / 0.7)")
  }
}

fn tent(pen: CanvasRenderingContext2D, x: F64, size: F64) {
  pen.save()
  pen.translate(x, ground_y)
  pen.scale(size, size)
  shape(pen, "M-52 0 v-34 h-6 Q-16 -48 0 -80 v-16 l18 6 l-16 6 Q16 -48 58 -34 h-6 V0 z", "#2a1d47")
  shape(pen, "M0 -78 L-34 -34 h15 z M0 -78 L-7 -34 h14 z M0 -78 L19 -34 h15 z", "#55305f")
  shape(pen, "M-13 0 Q-3 -12 0 -28 Q3 -12 13 0 z", "#d98f58")
  glow(pen, 0.0, -8.0, 36.0, 32, 0.22)
  pen.restore()
}
