// The tales beyond the eight: the player's own, and those that came by a link.
import json { Json }
import ./design { Design }
import ./made { Made }
import ./tale { Tale }

pub const most_tales = 50

// `number` says which came first, of two with the same title.
pub data Entry { key id: Text, made: Made, is_received: Bool, number: Int }

pub fn Entry.tale(self) -> Tale { Tale { ..@made.tale(), id: @id } }

pub type Shelf { pub readonly entries: Map<Text, Entry> = Map() }
  claim every id, entry in @entries { entry.id == id }

pub fn Shelf.new() -> Shelf { Shelf {} }

spec fn Shelf.still_has(self, before: Shelf) -> Bool {
  every id, entry in before.entries { @entries.get(id) == entry }
}

// Returns false if the shelf is full.
pub fn Shelf.add(edit self, id: Str, made: Made, is_received: Bool) -> Bool {
  require not @entries.has(id)

  claim result == (old @entries.size < 50)
  claim @still_has(old self)
  claim if not result { identical(self, old self) }
  claim if result {
    @entries.size == old @entries.size + 1
      and @entries.get(id) is some(entry)
      and entry.made == made
      and entry.is_received == is_received
  }

  if @entries.size >= most_tales { return false }
  number = (@entries.values().map(entry => entry.number).max() else 0) + 1
  @entries[id] = Entry { id, made, is_received, number }
  true
}

// Returns the id that the tale is under, which is `new_id` unless it was already there.
pub fn Shelf.receive(edit self, new_id: Str, made: Made) -> Text? {
  require not @entries.has(new_id)

  spec is_known = any _, entry in old @entries { entry.made.is_same_as(made) }
  claim @still_has(old self)
  claim (result is none) == (not is_known and old @entries.size >= 50)
  claim if is_known or result is none { identical(self, old self) }
  claim if result is some(id) {
    @entries.get(id) is some(entry)
      and (if is_known {
        entry.made.is_same_as(made)
      } else {
        entry.made == made and entry.is_received
      })
  }

  // Whichever tale is opened, it's played for the sender's gold figure.
  claim if result is some(id) and made.gold() is some(gold) {
    @entries.get(id) is some(entry) and entry.tale().gold == gold
  }

  known = @entries.values().filter(entry => entry.made.is_same_as(made))
  if known.min_by(entry => entry.number) is some(entry) { return entry.id }
  if @add(new_id, made, true) { new_id } else { none }
}

// A received tale stays as it came.
pub fn Shelf.rework(edit self, id: Str, made: Made) {
  claim @entries.size == old @entries.size
  claim every other, entry in old @entries {
    @entries.get(other)
      == (if other == id and not entry.is_received { Entry { ..entry, made } } else { entry })
  }

  if edit @entries.get(id) is some(entry) and not entry.is_received { entry.made = made }
}

pub fn Shelf.remove(edit self, id: Str) {
  claim not @entries.has(id)
  claim every other, entry in old @entries {
    if other != id { @entries.get(other) == entry }
  }

  _ = @entries.swap_remove(id)
}

pub fn Shelf.listed(self, are_received: Bool) -> List<Entry> {
  entries = @entries.values().filter(entry => entry.is_received == are_received)
  entries.sorted_by(entry => (entry.made.design.shown_title().trim().lower_ascii(), entry.number))
}

// An entry as the browser keeps it. `win` is the hint's blueprint.
data Saved { design: Design, win: Text?, is_received: Bool, number: Int }

Saved is Json { is_saved = true }

pub fn Entry.encode(self) -> Text {
  json.encode(Saved {
    design: @made.design,
    win: @made.hint_code,
    is_received: @is_received,
    number: @number,
  })
}

// Puts back what was saved, even past the limit, since two tabs may each have taken the last place.
// Text that can't be read is passed over.
pub fn Shelf.restore(edit self, id: Str, text: Str) {
  claim every other, entry in old @entries {
    if other != id { @entries.get(other) == entry }
  }

  saved = json.try_decode<Saved>(text) else return
  made = Made(saved.design, win: saved.win) catch _ { return }
  @entries[id] = Entry { id, made, is_received: saved.is_received, number: saved.number }
}
