// What the page knows about the game, and the ways in which that changes.
import ./rules/tales { tales }
import ./show

pub var tale_number = 0
pub live tale = tales[@tale_number]
pub live track = @tale.hinted_track()

pub fn open_tale(number: Int) {
  show.clear()
  @tale_number = number
}

pub fn ride_or_skip() {
  if show.is_running { show.skip_to_end() } else { show.start(@tale, @track) }
}
