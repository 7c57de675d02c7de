// The canvas, which hears the pointer and is painted afresh in every frame.
import browser
import ./editor
import ./game
import ./hand
import ./keys
import ./paint/brush { ground_y, picture_height, picture_width }
import ./picture
import ./rules/field { Point }
import ./workshop

pub view Stage() {
  live rails = game.tale.rails_laid(editor.built).with_noun("rail", "rails")
  live forks = editor.built.forks().size.with_noun("fork", "forks")

  <canvas
    id="stage"
    role="application"
    tabindex="0"
    aria-label="The fairground, with {@rails} and {@forks}"
    on.mount={await animate(element)}
    class.arranging={workshop.is_arranging}
    on.pointerdown={if event.button == 0 { press(event) }}
    on.keydown={if workshop.is_arranging { keys.steer_piece(event) } else { keys.steer_pen(event) }}
    on.blur={hand.finish_carry_by_keys()}
    on.pointermove={hand.move(event.id, point_of(event))}
    on.pointerup={hand.finish(event.id)}
    on.pointercancel={hand.drop_canceled(event.id)}
    on.pointerleave={editor.hide_cursor()}
  ></canvas>
  <div role="alert">
    if not workshop.refusal.is_empty() { <p class="refusal">{workshop.refusal}</p> }
  </div>
}

// A finger that taps an arrow may roll by 10 of the screen's pixels, to the nearest whole one.
const finger_roll = 10.5

fn press(event: PointerEvent) {
  roll: F64? = if event.touch { finger_roll * picture_width / event.width } else { none }
  hand.press(event.id, point_of(event), reach_at(event.width), roll: roll)
}

fn point_of(event: PointerEvent) -> Point {
  scale = picture_width / event.width
  Point { x: event.x * scale, height: ground_y - event.y * scale }
}

// On a small screen, a finger covers more of the picture.
fn reach_at(canvas_width: F64) -> F64 {
  (14.0 * picture_width / canvas_width).clamp(editor.least_reach, 40.0)
}

fn animate(canvas: HTMLCanvasElement) {
  pen = canvas.get_context("2d") else return
  loop {
    now = await Window.next_frame()
    prepare(canvas, pen)
    picture.paint(pen, now, reach_at(F64(canvas.client_width)))
  }
}

// Gives the canvas a pixel for each of the screen's, and scales the pen to the picture's units.
fn prepare(canvas: HTMLCanvasElement, pen: CanvasRenderingContext2D) {
  width = (F64(canvas.client_width) * window.device_pixel_ratio).to_int_clamped(300, 2400)
  scale = F64(width) / picture_width
  height = (picture_height * scale).to_int_clamped()
  if canvas.width != width or canvas.height != height {
    canvas.width = width
    canvas.height = height
  }

  pen.set_transform(scale, 0, 0, scale, 0, 0)
  pen.line_cap = :round
  pen.line_join = :round
  pen.text_align = :center
  pen.text_baseline = :middle
}
