// What the page knows about the game, and the ways in which that changes.
import ./editor
import ./rules/tales { tales }
import ./show

pub var tale_number = 0
pub live tale = tales[@tale_number]
pub var shows_hint = true

pub fn open_tale(number: Int) {
  show.forget()
  @tale_number = number
  @shows_hint = number == 0
  editor.open(@tale.bare_track())
}

pub fn toggle_hint() {
  @shows_hint = not @shows_hint
  if @shows_hint { show.clear() }
}

pub fn ride_or_skip() {
  editor.cancel()
  if show.is_running { show.skip_to_end() } else { show.start(@tale, editor.built) }
}
