// How a ride's ending is marked. `age` is the seconds since the car stopped.
import browser
import math { tau }
import ../rules/car { Car }
import ./brush {
  add_segment, disc, glow, gold, ground_y, night, outline, scatter, shape, write, y_of,
}

pub fn fireworks(pen: CanvasRenderingContext2D, age: F64) {
  for i in 0..9 {
    progress = (age - 0.25 * F64(i)) / 1.7
    if 0.0 < progress < 1.0 {
      burst(pen, 160.0 + F64(i * 4 % 9) * 110.0, 70.0 + 170.0 * scatter(i + 40), i * 67, progress)
    }
  }
}

fn burst(pen: CanvasRenderingContext2D, x: F64, y: F64, hue: Int, progress: F64) {
  glow(pen, x, y, 150.0, hue, 0.35 * (1.0 - progress))
  spread = 115.0 * (1.0 - (1.0 - progress).powi(3))
  sag = 40.0 * progress * progress
  color = "hsl({hue} 100% 78% / {1.0 - progress * progress})"
  for spark in 0..54 {
    angle = F64(spark) * tau / 54.0
    radius = spread * (1.0 - 0.25 * F64(spark % 3))
    disc(pen, x + radius * angle.cos(), y + radius * angle.sin() + sag, 2.4, color)
  }
}

// The haystack springs up just in time, in the last half second of the fall.
pub fn haystack(pen: CanvasRenderingContext2D, x: F64, age: F64) {
  if age <= -0.5 { return }
  pen.save()
  pen.translate(x, ground_y + 14.0)
  pen.scale(1, min(1.0, 1.0 + 2.0 * age))
  shape(pen, "M-52 0 q6 -22 24 -24 q10 -13 28 -7 q20 -6 28 7 q18 2 24 24 z", "#e2b04a")
  pen.begin_path()
  for straw in 0..30 {
    (left, top) = (72.0 * scatter(straw) - 36.0, -4.0 - 22.0 * scatter(straw + 30))
    add_segment(pen, left, top, left * 1.2 + 12.0 * scatter(straw + 60) - 6.0, top - 9.0)
  }

  outline(pen, "#ffe49a", 1.6)
  pen.restore()
}

// An arrow at the edge of the picture, which points after a car that left there. It's short, so
// as not to hide a station near that edge.
pub fn signpost(pen: CanvasRenderingContext2D, car: Car) {
  (x, y, way) = (car.point().x, y_of(car.point().height), F64(car.heading.sign()))
  pen.save()
  pen.translate(x, y)
  pen.scale(way, 1)
  shape(pen, "M0 0 l-27 -27 h-53 v54 h53 z", night)
  shape(pen, "M-4 0 l-24 -24 h-49 v48 h49 z", gold)
  pen.restore()
  write(pen, "Car", x - 48.0 * way, y, night, size: 24)
}
