// The canvas, which is painted afresh in every frame.
import browser
import ./game
import ./paint/backdrop
import ./paint/brush { picture_height, picture_width }
import ./paint/fixtures
import ./paint/rails
import ./paint/train
import ./rules/curve { Curve }
import ./rules/field { Point }
import ./rules/playback { Pose }
import ./rules/scene { Hoop }
import ./show

live curves = game.track.rails.map(rail => Curve(game.track, rail))
live forks = game.track.forks()

pub view Stage() {
  <canvas
    id="stage"
    role="img"
    aria-label="The fairground"
    on.mount={await animate(element)}
  ></canvas>
}

fn animate(canvas: HTMLCanvasElement) {
  pen = canvas.get_context("2d") else return
  loop {
    now = await Window.next_frame()
    is_still = Window.matches_media("(prefers-reduced-motion: reduce)")
    prepare(canvas, pen)
    paint(pen, if is_still { 0.0 } else { now / 1000.0 })
  }
}

// Gives the canvas a pixel for each of the screen's, and scales the pen to the picture's units.
fn prepare(canvas: HTMLCanvasElement, pen: CanvasRenderingContext2D) {
  width = (F64(canvas.client_width) * window.device_pixel_ratio).to_int_clamped(300, 2400)
  scale = F64(width) / picture_width
  height = (picture_height * scale).to_int_clamped()
  if canvas.width != width or canvas.height != height {
    canvas.width = width
    canvas.height = height
  }

  pen.set_transform(scale, 0, 0, scale, 0, 0)
  pen.line_cap = :round
  pen.line_join = :round
  pen.text_align = :center
  pen.text_baseline = :middle
}

fn paint(pen: CanvasRenderingContext2D, seconds: F64) {
  backdrop.paint(pen, seconds)
  for hoop in game.tale.hoops { fixtures.rope(pen, hoop) }
  rails.trestles(pen, game.track)
  fixtures.starting_height(pen, game.tale)
  fixtures.tower(pen, game.tale)
  fixtures.station(pen, game.tale.station)
  rails.paint(pen, @curves)
  for hoop in game.tale.hoops {
    fixtures.scene(pen, hoop, flash_of(hoop), seconds)
    fixtures.scene_name(pen, hoop)
  }

  rails.lights(pen, @curves)
  for fork in @forks { rails.fork_arrow(pen, fork) }

  train.paint(pen, car_pose())
}

fn car_pose() -> Pose {
  if show.ride is some(ride) {
    return playback.pose_at(ride.trail, show.times, show.seconds)
  }

  top = game.tale.ramp().end(:left).point()
  Pose { point: Point { ..top, x: top.x - 18.0 } }
}

// A scene flashes as the car enters it, and fades over the next second.
fn flash_of(hoop: Hoop) -> F64 {
  ride = show.ride else return 0.0
  step = show.step
  seen = ride.seen.last_where(it => it.scene == hoop.scene and it.step <= step) else return 0.0
  max(0.0, 1.0 - (show.seconds - show.times[seen.step]))
}
