// The track, its trestles and the arrows on its forks.
import browser
import ../rules/arrows { Arrow, arrow_radius }
import ../rules/curve { Curve }
import ../rules/track { Track }
import ./brush {
  add_line, add_segment, cream, dashes, disc, ground_y, mint, night, outline, red, shape, y_of,
}

pub fn trestles(pen: CanvasRenderingContext2D, track: Track) {
  bay = 40.0
  pen.begin_path()
  for rail in track.rails {
    (left, right) = (rail.end(:left).point(), rail.end(:right).point())
    add_segment(pen, left.x, y_of(left.height), left.x, ground_y)
    add_segment(pen, right.x, y_of(right.height), right.x, ground_y)
    add_segment(pen, left.x, y_of(left.height), right.x, y_of(max(right.height - bay, 0.0)))
    add_segment(pen, right.x, y_of(right.height), left.x, y_of(max(left.height - bay, 0.0)))
  }

  outline(pen, "rgb(255 220 200 / 0.16)", 1.6)
}

pub fn paint(pen: CanvasRenderingContext2D, curves: [Curve]) {
  pen.begin_path()
  for curve in curves { add_line(pen, curve.points()) }

  outline(pen, night, 11.0)
  outline(pen, red, 7.5)
}

// The track's lights are painted over the scenes, to show where it runs behind them.
pub fn lights(pen: CanvasRenderingContext2D, curves: [Curve]) {
  pen.begin_path()
  for curve in curves { add_line(pen, curve.points()) }

  dashes(pen, cream, 2.8, 0.1, 13.5)
}

// An arrow sits on the branch that its fork points along.
pub fn fork_arrow(pen: CanvasRenderingContext2D, arrow: Arrow, color: Str = mint) {
  (from, to) = (arrow.fork.start().point(), arrow.fork.end().point())
  disc(pen, from.x, y_of(from.height), 5.5, color)
  pen.save()
  pen.translate(arrow.point.x, y_of(arrow.point.height))
  pen.rotate((from.height - to.height).atan2(to.x - from.x))
  disc(pen, 0.0, 0.0, arrow_radius, night)
  disc(pen, 0.0, 0.0, arrow_radius - 2.0, color)
  shape(pen, "M-8 -2.5 h7 v-5 l10 7.5 l-10 7.5 v-5 h-7 z", night)
  pen.restore()
}
