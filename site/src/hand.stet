// Who is holding the picture, and the work that's in their hand. That's a tool's gesture in Build,
// and a carried piece in Arrange. Work that's finished becomes a step of Undo, and work that's
// dropped changes nothing. The two kinds are treated alike, except where a comment says otherwise.
import ./editor
import ./rules/carry { Carry }
import ./rules/field { Point }
import ./rules/gesture { Gesture }
import ./workshop

pub type Work = gesture(Gesture) | carry(Carry)

// `pointer` is the id of a mouse, a pen or a finger, or else `keyboard`.
pub data Hold { pointer: Int, work: Work }

pub const keyboard = -1

pub var hold: Hold? = none

pub live is_held = @hold is not none
pub live has_gesture = @hold is some(hold) and hold.work is :gesture(_)

// A second finger is ignored, but any pointer can take over from the keyboard.
pub fn is_free_for(pointer: Int) -> Bool {
  holder = @hold?.pointer else return true
  holder == pointer or holder == keyboard
}

// `roll` is how far a finger may move on an arrow and still tap it. It's none for any other
// pointer.
pub fn press(pointer: Int, point: Point, reach: F64, roll: F64? = none) {
  if not is_free_for(pointer) { return }
  finish_keys_drop_pointer()
  work: Work = if workshop.is_arranging {
    :carry(workshop.pick_up(point, reach, roll is not none) else return)
  } else {
    :gesture(editor.begin_gesture(point, reach, roll else 0.0))
  }

  @hold = Hold { pointer, work }
}

// The keyboard needs no press to carry a piece.
pub fn carry_by_keys(carry: Carry) { @hold = Hold { pointer: keyboard, work: :carry(carry) } }

pub fn move(pointer: Int, point: Point) {
  if edit @hold is some(hold) and hold.pointer == pointer {
    match edit hold.work {
      :gesture(gesture) => gesture.move_to(point)
      :carry(carry) => carry.move_to(point)
    }
  } else if @has_gesture {
    // During a gesture the cursor is its pen, so no other pointer moves it.
    return
  }

  editor.point_at(point)
}

pub fn finish(pointer: Int) {
  if @hold?.pointer != pointer { return }
  if @has_gesture {
    track = copy editor.shown
    drop()
    editor.change_to(track)
  } else {
    change = copy workshop.move
    drop()
    if change is some(it) { workshop.apply(it) }
  }
}

pub fn drop() { @hold = none }

// Makes way for other work. The keyboard's work is finished, as Enter would finish it, and what a
// mouse or a finger is still holding is dropped.
pub fn finish_keys_drop_pointer() {
  finish(keyboard)
  drop()
}

// The browser has canceled this pointer. In Arrange that does all that Escape does, so it also puts
// away a scene that was still to be hung.
pub fn drop_canceled(pointer: Int) {
  if @hold?.pointer != pointer { return }
  if @has_gesture { drop() } else { workshop.drop_work() }
}

// When the focus leaves the picture, the keyboard's piece is set down, so that the fields work on
// the tale as it's shown. Its pen stays down.
pub fn finish_carry_by_keys() {
  if not @has_gesture { finish(keyboard) }
}

// A button that's let go in another window is never reported. The keyboard holds none down.
task drop_on_blur {
  loop {
    await Window.wait_for(["blur"])
    if @hold?.pointer != keyboard { drop() }
  }
}
