// Arranging a tale of one's own: the piece that's chosen, and why the last change was refused.
import widgets/toasts
import ./editor
import ./game
import ./hand { keyboard }
import ./rules/carry { Carry }
import ./rules/design { Change, Design, Fault, blank }
import ./rules/field { Point }
import ./rules/piece { Piece, piece_near }
import ./rules/scene { Scene }
import ./show
import ./typing

pub var is_arranging = false
pub var chosen: Piece? = none
pub var refusal = ""

pub live design = game.made?.design else blank

// A scene that's chosen and isn't hung goes wherever the picture is next pressed.
pub live is_hanging = @chosen?.is_in(@design) == false

// The move that letting go would make. The tale isn't touched until then, so a piece can be carried
// across a hoop or the hint's path.
pub live move: Change? = if hand.hold is some(hold) and hold.work is :carry(carry) {
  @chosen?.moved_to(carry.place())
} else {
  none
}

pub live proposed: Design = if @move is some(change) { @design.after(change) } else { @design }

pub fn enter() {
  if not game.is_mine { return }
  if hand.has_gesture { hand.finish_keys_drop_pointer() }
  typing.end_spell()
  show.clear()
  @is_arranging = true
}

// This leaves a gesture alone, if the workshop is closed already.
pub fn finish_and_close() {
  if not @is_arranging { return }
  finish_work()
  drop_and_close()
}

pub fn drop_and_close() {
  drop_work()
  @chosen = none
  @is_arranging = false
}

fn finish_work() {
  typing.finish()
  hand.finish_keys_drop_pointer()
}

// This also puts away a scene that's still to be hung.
pub fn drop_work() {
  hand.drop()
  typing.drop()
  @refusal = ""
  if @is_hanging { @chosen = none }
}

pub fn choose(piece: Piece) {
  finish_work()
  @refusal = ""
  @chosen = piece
}

// Chooses the piece that a press means. Returns none if it means nothing.
pub fn pick_up(point: Point, reach: F64, is_finger: Bool) -> Carry? {
  typing.finish()
  @refusal = ""
  if @is_hanging and piece_near(@design, point, 0.0) is not some(:hoop(_)) {
    return Carry { origin: point, from: point, to: point }
  }

  @chosen = piece_near(@design, point, reach)
  piece = try @chosen

  // A finger can't tap without rolling a little.
  tap_radius = if is_finger { reach / 2.0 } else { 0.0 }
  Carry { origin: piece.place(@design), from: point, to: point, tap_radius }
}

// The keyboard picks the chosen piece up, if it hasn't yet, and carries it this much farther.
pub fn nudge(across: F64, up: F64) {
  piece = @chosen else return
  if not hand.is_free_for(keyboard) { return }
  place = piece.place(@proposed)
  to = Point { x: place.x + across, height: place.height + up }
  @refusal = ""
  hand.carry_by_keys(Carry { origin: place, from: place, to })
}

// Enter also hangs a scene just where it's offered.
pub fn set_down() {
  nudge(0.0, 0.0)
  hand.finish(keyboard)
}

pub fn unhang(scene: Scene) {
  apply(:unhang(scene))
  @chosen = none
}

// A change that's no new step is part of the latest one.
pub fn apply(change: Change, is_new_step: Bool = true) {
  finish_work()
  made = copy game.made else return
  changed = made.after(change) catch fault { return refuse(fault) }
  @refusal = ""
  if not changed.design.is_same_as(made.design) { editor.rework(changed, is_new_step) }
}

pub fn refuse(fault: Fault) { @refusal = fault.reason() }

pub fn toast_refusal() {
  if not @refusal.is_empty() { toasts.show(replace(edit @refusal, ""), kind: :warning) }
}
