// Arranging a tale of one's own: the piece that's chosen, the hand that's carrying it, and why the
// last change was refused.
import widgets/toasts
import ./editor { keyboard }
import ./game
import ./rules/design { Change, Design, Fault, blank, gold_change }
import ./rules/field { Point }
import ./rules/piece { Piece, piece_near }
import ./rules/scene { Scene }
import ./show

pub var is_arranging = false
pub var chosen: Piece? = none
pub var refusal = ""

// What's being typed in the Gold field, until it's set or dropped.
pub var gold_text: Text? = none

pub live design = game.made?.design else blank

// A scene that's chosen and isn't hung goes wherever the picture is next pressed.
pub live is_hanging = @chosen?.is_in(@design) == false

// The chosen piece was at `origin` when the pointer was at `from`. It stays there until the pointer
// has gone farther than `slack`.
data Hold { pointer: Int, origin: Point, from: Point, to: Point, slack: F64 = 0.0 }

var hold: Hold? = none

pub live is_held = @hold is not none

// The move that letting go would make. The tale isn't touched until then, so a piece can be carried
// across a hoop or the hint's path.
live move: Change? = if @hold is some(hold) and @chosen is some(piece) {
  piece.moved_to(Point {
    x: hold.origin.x + hold.to.x - hold.from.x,
    height: hold.origin.height + hold.to.height - hold.from.height,
  })
} else {
  none
}

pub live proposed: Design = if @move is some(change) { @design.after(change) } else { @design }

pub fn enter() {
  if not game.is_mine { return }
  editor.wrap_up()
  show.clear()
  @is_arranging = true
}

pub fn leave() {
  wrap_up()
  reset()
}

pub fn reset() {
  cancel()
  @chosen = none
  @is_arranging = false
}

pub fn cancel() {
  @hold = none
  @gold_text = none
  @refusal = ""
  if @is_hanging { @chosen = none }
}

pub fn choose(piece: Piece) {
  wrap_up()
  @refusal = ""
  @chosen = piece
}

// As with a line, the keyboard's move is finished, and one that's still held is dropped.
fn wrap_up() {
  leave_gold()
  release(keyboard)
  @hold = none
}

pub fn press(pointer: Int, point: Point, reach: F64, is_finger: Bool) {
  if @hold is some(hold) and hold.pointer != pointer and hold.pointer != keyboard { return }
  wrap_up()
  @refusal = ""
  if @is_hanging and piece_near(@design, point, 0.0) is not some(:hoop(_)) {
    @hold = Hold { pointer, origin: point, from: point, to: point }
    return
  }

  @chosen = piece_near(@design, point, reach)
  piece = @chosen else return

  // A finger can't tap without rolling a little.
  slack = if is_finger { reach / 2.0 } else { 0.0 }
  @hold = Hold { pointer, origin: piece.place(@design), from: point, to: point, slack }
}

pub fn carry(pointer: Int, point: Point) {
  if edit @hold is some(hold) and hold.pointer == pointer {
    if point.distance_to(hold.from) < hold.slack { return }
    hold.slack = 0.0
    hold.to = point
  }
}

// The keyboard picks the chosen piece up, if it hasn't yet, and carries it this much farther.
pub fn nudge(across: F64, up: F64) {
  piece = @chosen else return
  if @hold is some(hold) and hold.pointer != keyboard { return }
  place = piece.place(@proposed)
  to = Point { x: place.x + across, height: place.height + up }
  @refusal = ""
  @hold = Hold { pointer: keyboard, origin: place, from: place, to }
}

// Enter also hangs a scene just where it's offered.
pub fn set_down() {
  nudge(0.0, 0.0)
  release(keyboard)
}

pub fn release(pointer: Int) {
  if @hold?.pointer != pointer { return }
  change = copy @move
  @hold = none
  if change is some(it) { apply(it) }
}

pub fn abandon(pointer: Int) {
  if @hold?.pointer == pointer { cancel() }
}

pub fn unhang(scene: Scene) {
  apply(:unhang(scene))
  @chosen = none
}

pub fn type_gold(text: Text) { @gold_text = text }

pub fn set_gold() {
  text = @gold_text.take() else return
  if gold_change(text) is some(change) { apply(change) } else { @refusal = Fault.bad_gold.reason() }
}

// The press that leaves the field would clear a refusal before it was seen, so that's a toast.
pub fn leave_gold() {
  if @gold_text is none { return }
  set_gold()
  if not @refusal.is_empty() { toasts.show(replace(edit @refusal, ""), kind: :warning) }
}

// `typed_in` names the field, if the change is a key's worth of typing.
pub fn apply(change: Change, typed_in: Text? = none) {
  wrap_up()
  made = copy game.made else return
  changed = made.after(change) catch fault {
    @refusal = fault.reason()
    return
  }

  @refusal = ""
  if not changed.design.is_same_as(made.design) { editor.rework(changed, typed_in) }
}

// A button that's let go in another window is never reported.
task cancel_on_blur {
  loop {
    await Window.wait_for(["blur"])
    if @hold?.pointer != keyboard { @hold = none }
  }
}
