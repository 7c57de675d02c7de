// A tale that somebody made. Its hint is the shortest win that they've had on it.
import ./blueprint
import ./design { Change, Design }
import ./ride { Ride }
import ./tale { Hint, Tale }
import ./track { Track }

pub const shortest_order = 2

// `hint_code` is a blueprint, so its rails stay where they are as the ramp and the platform move.
pub type Made { pub readonly design: Design, pub readonly hint_code: Text? = none }
  claim @design.keeps_rules()
  claim if @hint_code is some(code) { rails_to_win(@design, code) is not none }

// Fails with the fault, if the design has one. `win` becomes the hint only if it wins this design.
pub fn Made.new(design: Design, win: Text? = none) -> Made {
  claim never panics
  claim succeeds == design.keeps_rules()
  claim if succeeds {
    result.design == design
      and result.hint_code
        == (if win is some(code) and rails_to_win(design, code) is not none { win } else { none })
  }

  if design.fault() is some(fault) { fail fault }
  var made = Made { design }
  if win is some(code) { made.offer_win(code) }
  made
}

pub fn Made.after(self, change: Change) -> Made {
  spec changed = @design.after(change)
  claim succeeds == changed.keeps_rules()
  claim if succeeds {
    result.design == changed
      and result.hint_code
        == (if @hint_code is some(code) and rails_to_win(changed, code) is not none {
          @hint_code
        } else {
          none
        })
  }

  // Choosing a figure never costs the maker their hint.
  claim if succeeds and change is :set_gold(_) { result.hint_code == @hint_code }

  Made(@design.after(change), win: @hint_code)
}

// Whatever the gold figure, each track takes the same path, tells the same scenes and wins or
// loses.
pub proof fn gold_changes_no_ride(made: Made, gold: Int?, track: Track) {
  require 0 <= (gold else 0) <= 245

  spec other = Made { design: Design { ..made.design, gold } }
  claim Ride(other.tale(), track) == Ride(made.tale(), track)
}

// Returns none unless the blueprint is a track that wins.
fn rails_to_win(design: Design, code: Str) -> Int? {
  proved require design.keeps_rules()

  track = try blueprint.fit(design.ground(), code)
  if Ride(design.tale(), track).is_won { design.ground().rails_laid(track) } else { none }
}

pub fn Made.offer_win(edit self, code: Str) {
  claim @design == old @design

  // Only a win is kept, and only if it's shorter than the last, so a tie keeps the earlier.
  spec best = old @hint_rails()
  spec is_better = rails_to_win(old @design, code) is some(rails) and rails < (best else rails + 1)
  claim if is_better { @hint_code == code } else { @hint_code == old @hint_code }

  // No ride takes away a tale's hint, or makes it longer or its gold easier.
  claim if best is some(before) { @hint_rails() is some(now) and now <= before }
  claim if old @gold() is some(before) { @gold() is some(now) and now <= before }

  offered = rails_to_win(@design, code) else return
  if @hint_rails() is some(kept) and kept <= offered { return }
  @hint_code = code
}

pub fn Made.hint(self) -> Track? { try blueprint.fit(@design.ground(), try @hint_code) }

pub fn Made.hint_rails(self) -> Int? { @design.ground().rails_laid(try @hint()) }

pub fn Made.gold(self) -> Int? {
  claim result == (if @design.gold is none { @hint_rails() } else { @design.gold })

  @design.gold else try @hint_rails()
}

pub fn Made.tale(self) -> Tale {
  claim result.gold == @gold()
  claim result.hint == @hint().map(track => Hint.track(track))
  claim Tale { ..result, gold: none, hint: none } == @design.tale()

  Tale { ..@design.tale(), gold: @gold(), hint: @hint().map(track => Hint.track(track)) }
}

pub fn Made.is_ready(self) -> Bool {
  spec earns_gold = @hint_rails() is some(rails) and rails <= (@design.gold else rails)
  claim result == (@hint_code is not none and earns_gold and @design.order.size >= 2)
  claim if result { @is_won_by_its_hint() }

  @lacks().is_empty()
}

// Nobody is sent a tale that can't be won, or a gold star that can't be earned.
pub spec fn Made.is_won_by_its_hint(self) -> Bool {
  @hint() is some(track)
    and track.is_built_on(@tale().bare_track())
    and Ride(@tale(), track).is_won
    and @tale().gold is some(gold)
    and @tale().rails_laid(track) <= gold
    and (if @design.gold is none { @tale().rails_laid(track) == gold })
}

// What it needs before it's ready.
pub fn Made.lacks(self) -> List<Text> {
  var needs = List<Text>()
  if @design.order.size < shortest_order { needs.push("{shortest_order} scenes in order") }
  if @hint_code is none { needs.push("a winning ride") }
  if @design.gold is some(gold) and @hint_rails() is some(rails) and rails > gold {
    needs.push("a win in {gold.with_noun("rail", "rails")} or fewer")
  }

  needs
}

// Whether the gold figure was typed doesn't count.
pub fn Made.is_same_as(self, other: Made) -> Bool {
  @design.without_gold().is_same_as(other.design.without_gold())
    and @hint() == other.hint()
    and @gold() == other.gold()
}
