// The car and its passengers, who keep facing right even as they roll backward.
import browser
import ../rules/playback { Pose }
import ./brush { add_segment, cream, disc, glow, gold, night, outline, red, shape, y_of }

table Passenger | seat: F64 | skin: Str | hair: Str | shirt: Str {
  back          | -15.0     | "#8d5a3b" | "#2a1810" | "#5eead4"
  middle        | -1.0      | "#f6cfa8" | "#e8792b" | "#c4a1ff"
  front         | 13.0      | "#d49a6a" | "#f1f1f1" | "#ff8fa3"
}

pub fn paint(pen: CanvasRenderingContext2D, pose: Pose) {
  pen.save()
  pen.translate(pose.point.x, y_of(pose.point.height))
  pen.rotate(-pose.tilt)
  glow(pen, 30.0, -15.0, 34.0, 48, 0.6)
  for passenger in Passenger.all {
    rider(pen, passenger, (pose.velocity / 340.0).clamp(-1.0, 1.0))
  }

  body = "M-27 -29 q5 0 6 6 H19 q11 1 10 11 q0 5 -6 5 H-21 q-5 0 -5 -6 z"
  pen.stroke_style = night
  pen.line_width = 3
  pen.stroke(Path2D(body))
  shape(pen, body, gold)
  shape(pen, "M-22 -17 H18 v4 H-22 z", red)
  disc(pen, 25.0, -15.0, 3.0, "white")
  for x in [-14.0, 15.0] {
    disc(pen, x, -6.0, 5.5, night)
    disc(pen, x, -6.0, 2.4, cream)
  }

  pen.restore()
}

// `thrill` runs from -1 to 1. It blows their hair about, and raises their arms.
fn rider(pen: CanvasRenderingContext2D, passenger: Passenger, thrill: F64) {
  head = passenger.seat - 2.0 * thrill
  disc(pen, passenger.seat, -23.0, 6.0, passenger.shirt)
  disc(pen, head - 1.5 - 2.5 * thrill, -35.0, 6.4, passenger.hair)
  disc(pen, head, -33.0, 5.6, passenger.skin)
  disc(pen, head + 2.4, -34.5, 0.9, night)
  disc(pen, head + 2.6, -30.5, 0.4 + 1.5 * thrill.abs(), night)

  lift = 2.0 * thrill.abs()
  pen.begin_path()
  add_segment(pen, head - 2.0, -25.0, head + 7.0 * lift.cos() - 2.0 * lift, -24.0 - 11.0 * lift)
  outline(pen, passenger.skin, 2.6)
}
