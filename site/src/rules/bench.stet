// What's on the workbench: the player's own track, and perhaps a shared one in front of it.
import ./track { Track }

// Only `own` is ever saved.
pub type Bench { pub readonly own: Track, pub readonly borrowed: Track? = none }
  // The player's own track is never passed off as someone else's.
  claim if @borrowed is some(shared) { not shared.is_same_as(@own) }

pub fn Bench.new(own: Track) -> Bench {
  claim result.own == own and result.track() == own and not result.is_borrowed()

  Bench { own }
}

// The track that's seen, edited and ridden.
pub fn Bench.track(self) -> Track { @borrowed else @own }

pub fn Bench.is_borrowed(self) -> Bool { @borrowed is not none }

pub fn Bench.showing(self, shared: Track) -> Bench {
  claim result.own == @own and result.track().is_same_as(shared)
  claim if shared.is_same_as(@own) { not result.is_borrowed() } else { result.borrowed == shared }

  Bench { own: @own, borrowed: if shared.is_same_as(@own) { none } else { shared } }
}
