// Which tale is open, and what the player has achieved.
import storage
import ./editor
import ./hand
import ./library
import ./organ
import ./rules/blueprint
import ./rules/made { Made }
import ./rules/progress { Progress }
import ./rules/tales { tales }
import ./rules/track { Track }
import ./show
import ./workshop

live saved = storage.slot("progress", Progress {}, on.outside_change: follow_other_tab())
pub live progress = @saved.value

// This names one of the eight, or a tale on the shelf. If it's neither, tale 1 is open.
var open_id = @progress.open_tale
pub live entry = library.shelf.entries.get(@open_id)
pub live made = @entry?.made
pub live is_mine = @entry?.is_received == false

// The eight don't tell their hints' rails.
pub live hint_rails = if @made is some(made) { made.hint_rails() } else { none }

pub live tale_number: Int? = if @entry is none {
  tales.find_where(tale => tale.id == @open_id) else 0
} else {
  none
}

pub live tale = if @entry is some(entry) { entry.tale() } else { tales[@tale_number else 0] }
pub live has_hint = @tale.hint is not none
pub var shows_hint = needs_lesson()

fn needs_lesson() -> Bool {
  @tale_number == 0 and @progress.medal(@tale.id, @tale.gold) == :untold
}

pub fn open_tale(id: Text) {
  if id == @tale.id { return }
  hand.finish_keys_drop_pointer()
  workshop.finish_and_close()
  @open_id = id
  reopen()
  @saved.change(it => it.open_tale = copy id)
}

// Starts afresh on the open tale, as it's now saved.
pub fn reopen() {
  if @is_mine { workshop.drop_work() } else { workshop.drop_and_close() }
  show.forget()
  @shows_hint = needs_lesson()
  editor.open(@progress.track(@tale))
}

pub fn delete(id: Text) {
  was_open = id == @tale.id
  library.remove(id)
  if was_open { reopen() }
  @saved.change(it => it.forget(id))
}

pub fn save(code: Text) {
  id = copy @tale.id
  if code != @progress.code(id) { @saved.change(it => it.blueprints[id] = copy code) }
}

// Puts another version of the player's tale in its place. The hint that it has now is carried over,
// if that wins there too and is shorter.
pub fn rework(take next: Made) {
  before = copy @made else return
  if before.hint_code is some(code) and code != next.hint_code { next.offer_win(code) }
  if next.design != before.design { show.forget() }
  if next != before { library.rework(copy @tale.id, next) }
}

fn follow_other_tab() {
  latest = @progress.track(@tale)
  if not latest.is_same_as(editor.bench.own) { editor.catch_up(latest) }
}

pub fn is_hint(track: Track) -> Bool { @has_hint and @tale.hinted_track().is_same_as(track) }

pub fn toggle_hint() {
  @shows_hint = @has_hint and not @shows_hint
  if @shows_hint { show.clear() }
}

pub fn hide_hint() { @shows_hint = false }

pub fn ride_or_skip() {
  hand.finish_keys_drop_pointer()
  workshop.finish_and_close()
  organ.wake()
  if show.is_running { show.skip_to_end() } else { show.start(@tale, editor.built) }
}

task record_win {
  run while show.is_over and show.ride?.is_won == true

  // Watching a shared ride wins nothing.
  if editor.bench.is_borrowed() { return }
  (id, rails) = (@tale.id, @tale.rails_laid(editor.built))
  if @is_mine {
    offer_win(blueprint.encode(@tale, editor.built))
  } else {
    @saved.change(it => it.record_win(id, rails))
  }

  hide_hint()
}

fn offer_win(code: Str) {
  // Another tab may have had a shorter one.
  library.read_again()
  var best = copy @made else return
  best.offer_win(code)
  if best != @made { library.rework(copy @tale.id, best) }
}

// A tab that was frozen, or kept for the Back button, wasn't told of other tabs' saves.
task read_on_waking {
  loop {
    await Window.wait_for(["visibilitychange", "pageshow", "focus"])
    library.read_again()
    @saved.read_again()
  }
}
