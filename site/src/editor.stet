// The track that's being built, the tool that changes it, and the history of both it and its tale.
import extra/undo
import ./game
import ./hand
import ./rules/bench { Bench }
import ./rules/blueprint
import ./rules/field { Point }
import ./rules/gesture { Gesture, Tool }
import ./rules/made { Made }
import ./rules/tale { Tale }
import ./rules/track { Track }
import ./show
import ./typing
import ./workshop

pub var bench = Bench(game.progress.track(game.tale))
pub live built = @bench.track()
pub var tool = Tool.draw

// What Undo brings back. `code` is the player's track as it's saved, with any rails that the ramp
// or the platform is lying on. `made` is the tale, if it's the player's own.
pub data Version { bench: Bench, code: Text, made: Made? }

pub var history = undo.History<Version>.new(max_steps: 200)

// Gestures and links are proved to keep this. Here it's tested that track and tale stay together.
tested claim @built.is_built_on(game.tale.bare_track())
tested claim @bench.own.is_built_on(game.tale.bare_track())

pub const least_reach = 24.0

pub var cursor: Point? = none

pub live shown = if hand.hold is some(hold) and hold.work is :gesture(gesture) {
  gesture.outcome()
} else {
  @built
}

// A gesture was made on the old track, so it's dropped. A carried piece doesn't depend on that.
pub fn open(opened: Track) {
  if hand.has_gesture { hand.drop() }
  typing.end_spell()
  @history.clear()
  @bench = Bench(opened)
}

// Shows someone else's track. It isn't saved over the player's own until they change it.
pub fn borrow(borrowed: Track) {
  if not borrowed.is_same_as(@built) {
    @history.record(current())
    @bench = @bench.showing(borrowed)
  }
}

// Takes the player's track as another tab has left it. The history goes, since Undo would erase
// that tab's work, but a shared ride stays on show.
pub fn catch_up(saved: Track) {
  shared = copy @bench.borrowed
  open(saved)
  if shared is some(track) { borrow(track) } else { show.forget() }
}

pub fn choose(chosen: Tool) {
  hand.finish_keys_drop_pointer()
  workshop.finish_and_close()
  @tool = chosen
}

pub fn begin_gesture(point: Point, reach: F64, roll: F64) -> Gesture {
  @cursor = point
  Gesture(@tool, @built, game.tale.bare_track(), point, reach, roll: roll)
}

pub fn point_at(point: Point) {
  @cursor = point
  if @shown != @built { show.clear() }
}

// During a gesture the cursor is its pen, which the keyboard goes on from.
pub fn hide_cursor() {
  if not hand.has_gesture { @cursor = none }
}

// A shared ride is only put away, which shows the player's own track again.
pub fn clear() {
  hand.drop()
  if @bench.is_borrowed() {
    go_to(Version { ..current(), bench: Bench(@bench.own) })
  } else {
    change_to(game.tale.bare_track())
  }

  show.forget()
}

// Changes the tale, and leaves the player's rails where they are. A shared ride is put away.
pub fn rework(made: Made, is_new_step: Bool) {
  own = game.progress.track(Tale { ..made.design.ground(), id: game.tale.id })
  next = Version { ..current(), bench: Bench(own), made }
  if is_new_step { go_to(next) } else { restore(next) }
}

// If some work is unfinished, this drops just that.
pub fn take_back() {
  is_busy = hand.is_held or typing.is_unfinished
  workshop.drop_work()
  var version = current()
  if not is_busy and @history.undo(edit version) { restore(version) }
}

pub fn redo() {
  workshop.drop_work()
  var version = current()
  if @history.redo(edit version) { restore(version) }
}

fn current() -> Version {
  made = if game.is_mine { game.made } else { none }
  Version { bench: @bench, code: game.progress.code(game.tale.id), made }
}

pub fn change_to(take changed: Track) {
  if changed == @built { return }
  go_to(Version { ..current(), code: blueprint.encode(game.tale, changed), bench: Bench(changed) })
}

fn go_to(next: Version) {
  @history.record(current())
  restore(next)
}

fn restore(version: Version) {
  @bench = version.bench
  typing.end_spell()
  show.clear()
  game.save(version.code)
  if version.made is some(made) { game.rework(made) }
  workshop.drop_work()
}
