// The chalk marks that help the player, and aren't part of the ride.
import browser
import ../rules/arrows { Arrow }
import ../rules/car { Car }
import ../rules/curve { Curve, fine }
import ../rules/field { Point }
import ../rules/tale { Sketch }
import ../rules/track { Track }
import ./brush { add_line, cream, dashes, disc, gold, night, ring, sign, write, y_of }
import ./rails

// `track` is the one that these lines make.
pub fn hinted_lines(pen: CanvasRenderingContext2D, sketches: [Sketch], track: Track, seconds: F64) {
  for i, sketch in sketches {
    pen.begin_path()
    add_line(pen, sketch.rails().flat_map(rail => Curve(track, rail).points()))
    pen.line_dash_offset = -14.0 * seconds * F64(sketch.heading.sign())
    dashes(pen, "rgb(255 243 214 / 0.6)", 3.0, 7.0, 10.0)
    pen.line_dash_offset = 0

    start = sketch.joints()[0].point()
    (x, y) = (start.x - 22.0 * F64(sketch.heading.sign()), y_of(start.height) + 20.0)
    disc(pen, start.x, y_of(start.height), 5.0, cream)
    disc(pen, x, y, 12.0, gold)
    write(pen, "{i + 1}", x, y, night)
  }
}

pub fn hinted_track(pen: CanvasRenderingContext2D, curves: [Curve]) {
  pen.begin_path()
  for curve in curves { add_line(pen, curve.points()) }

  dashes(pen, "rgb(255 243 214 / 0.6)", 3.0, 7.0, 10.0)
}

pub fn hinted_arrows(pen: CanvasRenderingContext2D, arrows: [Arrow]) {
  for arrow in arrows { rails.fork_arrow(pen, arrow, color: cream) }
}

// These go with the first tale's hint, and teach the game.
pub fn lesson(pen: CanvasRenderingContext2D) {
  sign(pen, "Drag from the ramp, along the dashes…", 290.0, y_of(462.0), gold, night)
  sign(pen, "…and up a hill too tall to climb", 1050.0, y_of(546.0), gold, night)
  sign(pen, "Then draw a way back off the hill", 880.0, y_of(376.0), gold, night)
}

// A ring that beckons from a place where the track could go on.
pub fn loose_end(pen: CanvasRenderingContext2D, point: Point, seconds: F64) {
  ring(pen, point.x, y_of(point.height), 10.0 + 1.5 * (seconds * 4.0).sin(), gold, 2.0)
}

pub fn grip(pen: CanvasRenderingContext2D, point: Point) {
  disc(pen, point.x, y_of(point.height), 7.0, gold)
}

pub fn cursor(pen: CanvasRenderingContext2D, point: Point, radius: F64) {
  ring(pen, point.x, y_of(point.height), radius, night, 4.0)
  ring(pen, point.x, y_of(point.height), radius, cream, 2.0)
}

// How high the car could still climb, at each place that it has been. The line only ever sinks.
pub fn energy_line(pen: CanvasRenderingContext2D, trail: [Car]) {
  pen.begin_path()
  for step in 0..trail.size by 8 {
    pen.line_to(trail[step].x, y_of(F64(trail[step].energy) / F64(fine)))
  }

  dashes(pen, "rgb(94 234 212 / 0.55)", 2.0, 0.1, 6.0)
}

pub fn stall(pen: CanvasRenderingContext2D, car: Car) {
  (x, y) = (car.point().x, y_of(car.point().height))
  disc(pen, x, y, 6.0, night)
  disc(pen, x, y, 4.0, cream)
  write(pen, "stalled", F64(word_beside(car)), y + 6.0, cream)
}

// A stall's word has this much room on either side of its middle.
const word_room = 38

// The middle of that word is ahead of the car, or behind it where the picture's edge is too near.
fn word_beside(car: Car) -> Int {
  claim (result - car.x).abs() == word_room
  claim if car.footing is :rail(_) {
    0 <= result - word_room and result + word_room <= field.width
  }

  ahead = word_room * car.heading.sign()
  if word_room <= car.x + ahead <= field.width - word_room { car.x + ahead } else { car.x - ahead }
}
