// What the page knows about the game, and the ways in which that changes.
import ./rules/tales { tales }

pub var tale_number = 0
pub live tale = tales[@tale_number]
pub live track = @tale.hinted_track()

pub fn open_tale(number: Int) { @tale_number = number }
