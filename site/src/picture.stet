// Paints one frame, from the back to the front.
import browser
import ./editor
import ./game
import ./hand
import ./paint/backdrop
import ./paint/finale
import ./paint/fixtures
import ./paint/marks
import ./paint/pieces
import ./paint/rails
import ./paint/train
import ./rules/arrows { arrows }
import ./rules/curve { Curve }
import ./rules/design { Design }
import ./rules/erase { eraser_radius }
import ./rules/field { Heading, Point }
import ./rules/pick
import ./rules/playback { Pose }
import ./rules/scene { Hoop }
import ./show
import ./workshop

live curves = editor.shown.rails.map(rail => Curve(editor.shown, rail))
live fork_arrows = arrows(editor.shown)
live ramp_top = game.tale.ramp().end(:left)
live loose_ends = Heading.all.flat_map(heading => pick.loose_ends(editor.shown, heading))
live hinted = game.tale.hinted_track()
live hint_curves = @hinted.rails.map(rail => Curve(@hinted, rail))
live hint_arrows = arrows(@hinted)

// A scene that isn't hung yet is shown where it's offered.
live arranged: Design = if workshop.chosen is some(piece) {
  workshop.proposed.after(piece.moved_to(piece.place(workshop.proposed)))
} else {
  workshop.proposed
}

live departure = show.ride?.departure()

// `frame_time` drives the twinkling, and `reach` is how near the pointer has to be to take hold.
pub fn paint(pen: CanvasRenderingContext2D, frame_time: F64, reach: F64) {
  is_still = Window.matches_media("(prefers-reduced-motion: reduce)")
  seconds = if is_still { 0.0 } else { frame_time / 1000.0 }
  backdrop.paint(pen, seconds)
  paint_course(pen, seconds)
  if workshop.is_arranging {
    paint_chosen(pen, seconds)
  } else {
    paint_cursor(pen, reach)
    if show.ride is none { paint_handles(pen, seconds, reach) }
  }

  paint_traces(pen)
  train.paint(pen, car_pose())
  paint_ending(pen, is_still)
}

fn paint_traces(pen: CanvasRenderingContext2D) {
  var turns = show.stalls.size
  if show.ride is some(ride) {
    marks.energy_line(pen, ride.trail[..show.step + 1])
    turns = min(turns, ride.trail[show.step].turns)
  }

  for car in show.stalls[..turns] { marks.stall(pen, car) }
}

fn paint_ending(pen: CanvasRenderingContext2D, is_still: Bool) {
  ride = show.ride else return
  age = show.seconds - show.duration
  if ride.ending == :fell { finale.haystack(pen, F64(ride.last_car().x), age) }
  if show.is_over and @departure is some(car) { finale.signpost(pen, car) }
  if ride.is_won and not is_still { finale.fireworks(pen, age) }
}

fn paint_course(pen: CanvasRenderingContext2D, seconds: F64) {
  for hoop in game.tale.hoops { fixtures.rope(pen, hoop) }

  rails.trestles(pen, editor.shown)
  fixtures.starting_height(pen, game.tale)
  fixtures.tower(pen, game.tale)
  fixtures.station(pen, game.tale.station)
  is_hinting = game.shows_hint and show.ride is none
  if is_hinting { paint_hint(pen, seconds) }
  rails.paint(pen, @curves)
  for hoop in game.tale.hoops { fixtures.scene(pen, hoop, flash_of(hoop), seconds) }

  rails.lights(pen, @curves)
  for hoop in game.tale.hoops { fixtures.scene_name(pen, hoop) }
  if is_hinting and game.tale.hint is some(:track(_)) { marks.hinted_arrows(pen, @hint_arrows) }
  for arrow in @fork_arrows { rails.fork_arrow(pen, arrow) }
}

fn paint_hint(pen: CanvasRenderingContext2D, seconds: F64) {
  match game.tale.hint else return {
    :sketches(sketches) => marks.hinted_lines(pen, sketches, @hinted, seconds)
    :track(_) => marks.hinted_track(pen, @hint_curves)
  }

  if game.tale_number == 0 { marks.lesson(pen) }
}

fn paint_chosen(pen: CanvasRenderingContext2D, seconds: F64) {
  piece = workshop.chosen else return
  if hand.is_held or workshop.is_hanging { pieces.ghost(pen, piece, @arranged, seconds) }
  pieces.halo(pen, piece, @arranged)
  if workshop.is_hanging and not hand.is_held { pieces.invitation(pen, piece, @arranged) }
}

// This is all that the keyboard has to aim by, so it's there during a ride too.
fn paint_cursor(pen: CanvasRenderingContext2D, reach: F64) {
  cursor = editor.cursor else return
  marks.cursor(pen, cursor, if editor.tool == :erase { eraser_radius(reach) } else { 5.0 })
}

fn paint_handles(pen: CanvasRenderingContext2D, seconds: F64, reach: F64) {
  for end in @loose_ends {
    if end != @ramp_top { marks.loose_end(pen, end.point(), seconds) }
  }

  cursor = editor.cursor else return
  if editor.tool == :erase or hand.is_held { return }
  if pick.arrow_near(@fork_arrows, cursor, reach) is some(arrow) {
    marks.cursor(pen, arrow.point, 18.0)
  } else if pick.joint_near(editor.shown, cursor, reach) is some(joint) {
    marks.grip(pen, joint.point())
  }
}

fn car_pose() -> Pose {
  if show.ride is some(ride) {
    return playback.pose_at(ride.trail, show.times, show.seconds)
  }

  top = @ramp_top.point()
  Pose { point: Point { ..top, x: top.x - 18.0 } }
}

// A scene flashes as the car enters it, and fades over the next second.
fn flash_of(hoop: Hoop) -> F64 {
  ride = show.ride else return 0.0
  step = show.step
  seen = ride.seen.last_where(it => it.scene == hoop.scene and it.step <= step) else return 0.0
  max(0.0, 1.0 - (show.seconds - show.times[seen.step]))
}
