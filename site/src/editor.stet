// The track that's being built, the gesture that's changing it, and the history of both it and its
// tale.
import extra/undo
import ./game
import ./rules/bench { Bench }
import ./rules/blueprint
import ./rules/field { Point }
import ./rules/gesture { Gesture, Tool }
import ./rules/made { Made }
import ./rules/tale { Tale }
import ./rules/track { Track }
import ./show
import ./workshop

pub var bench = Bench(game.progress.track(game.tale))
pub live built = @bench.track()
pub var tool = Tool.draw

// What Undo brings back. `code` is the player's track as it's saved, with any rails that the ramp
// or the platform is lying on. `made` is the tale, if it's the player's own.
pub data Version { bench: Bench, code: Text, made: Made? }

pub var history = undo.History<Version>.new(max_steps: 200)

// The field whose typing was the latest step, while more of it would be part of that step.
var typing_in: Text? = none

// Gestures and links are proved to keep this. Here it's tested that track and tale stay together.
tested claim @built.is_built_on(game.tale.bare_track())
tested claim @bench.own.is_built_on(game.tale.bare_track())

// `pointer` is the id of the mouse, pen or finger that's making the gesture.
data Hold { pointer: Int, gesture: Gesture }

pub const keyboard = -1
pub const least_reach = 24.0

var hold: Hold? = none
pub var cursor: Point? = none

pub live is_held = @hold is not none
pub live shown = if @hold is some(hold) { hold.gesture.outcome() } else { @built }

pub fn open(opened: Track) {
  cancel()
  stop_typing()
  @history.clear()
  @bench = Bench(opened)
}

// Shows someone else's track. It isn't saved over the player's own until they change it.
pub fn borrow(borrowed: Track) {
  wrap_up()
  if not borrowed.is_same_as(@built) {
    @history.record(current())
    @bench = @bench.showing(borrowed)
  }
}

// Takes the player's track as another tab has left it. The history goes, since Undo would erase
// that tab's work, but a shared ride stays on show.
pub fn catch_up(saved: Track) {
  shared = copy @bench.borrowed
  open(saved)
  if shared is some(track) { borrow(track) } else { show.forget() }
}

pub fn choose(chosen: Tool) {
  wrap_up()
  workshop.leave()
  @tool = chosen
}

pub fn press(pointer: Int, point: Point, reach: F64, roll: F64 = 0.0) {
  // A second finger is ignored, but any pointer can take over from the keyboard.
  if @hold is some(hold) and hold.pointer != pointer and hold.pointer != keyboard { return }
  wrap_up()
  @cursor = point
  gesture = Gesture(@tool, @built, game.tale.bare_track(), point, reach, roll: roll)
  @hold = Hold { pointer, gesture }
}

pub fn move(pointer: Int, point: Point) {
  if edit @hold is some(hold) {
    if hold.pointer != pointer { return }
    hold.gesture.move_to(point)
  }

  @cursor = point
  if @shown != @built { show.clear() }
}

pub fn release(pointer: Int) {
  if @hold?.pointer == pointer { change_to(copy @shown) }
}

pub fn abandon(pointer: Int) {
  if @hold?.pointer == pointer { cancel() }
}

pub fn cancel() { @hold = none }

// Makes way for other work. The keyboard's gesture is finished, as Enter would finish it, and one
// that a mouse or a finger is still holding is dropped.
pub fn wrap_up() {
  release(keyboard)
  cancel()
  stop_typing()
}

// During a gesture the cursor is its pen, which the keyboard goes on from.
pub fn hide_cursor() {
  if not @is_held { @cursor = none }
}

// A shared ride is only put away, which shows the player's own track again.
pub fn clear() {
  if @bench.is_borrowed() {
    go_to(Version { ..current(), bench: Bench(@bench.own) })
  } else {
    change_to(game.tale.bare_track())
  }

  show.forget()
}

// Changes the tale, and leaves the player's rails where they are. A shared ride is put away.
pub fn rework(made: Made, typed_in: Text?) {
  own = game.progress.track(Tale { ..made.design.ground(), id: game.tale.id })
  next = Version { ..current(), bench: Bench(own), made }
  if typed_in is not none and typed_in == @typing_in { restore(next) } else { go_to(next) }

  // There's no step to go on with, if another tab's change got in first.
  if @history.can_undo() { @typing_in = typed_in }
}

pub fn stop_typing() { @typing_in = none }

// In the middle of a gesture, or of typing a gold figure, this takes back just that.
pub fn take_back() {
  is_busy = @is_held or workshop.is_held or workshop.gold_text is not none
  cancel()
  workshop.cancel()
  var version = current()
  if not is_busy and @history.undo(edit version) { restore(version) }
}

pub fn redo() {
  cancel()
  workshop.cancel()
  var version = current()
  if @history.redo(edit version) { restore(version) }
}

fn current() -> Version {
  made = if game.is_mine { game.made } else { none }
  Version { bench: @bench, code: game.progress.code(game.tale.id), made }
}

fn change_to(take changed: Track) {
  if changed == @built { return cancel() }
  go_to(Version { ..current(), code: blueprint.encode(game.tale, changed), bench: Bench(changed) })
}

fn go_to(next: Version) {
  cancel()
  @history.record(current())
  restore(next)
}

fn restore(version: Version) {
  @bench = version.bench
  stop_typing()
  show.clear()
  game.save(version.code)
  if version.made is some(made) { game.rework(made) }
  workshop.cancel()
}

// A button that's let go in another window is never reported. The keyboard holds none down.
task cancel_on_blur {
  loop {
    await Window.wait_for(["blur"])
    if @hold?.pointer != keyboard { cancel() }
  }
}
