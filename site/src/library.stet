// Keeps the shelf in the browser. Each tale has a key of its own, and a tab writes only the one
// that it changed, so two tabs that save at the same moment can't lose each other's tales.
import page
import storage
import widgets/toasts
import ./game
import ./rules/made { Made }
import ./rules/shelf { Shelf, most_tales }

pub const full_notice = "The shelf is full. Delete one of its {most_tales} tales to make room."

const prefix = "tale/"

// What each id's key held when this tab last read it or wrote it.
var texts = stored_texts()
pub var shelf = restored(@texts)
var has_failed = false

live other_tabs = storage.watch(prefix, on.outside_change: read_again())

fn stored_texts() -> Map<Text, Text> {
  var found = Map<Text, Text>()
  for key in Storage.keys(:local) {
    id = key.strip_prefix(prefix) else continue
    found[id] = Storage.get(:local, key) else continue
  }

  found
}

fn restored(saved: Map<Text, Text>) -> Shelf {
  var filled = Shelf()
  for id, text in saved { filled.restore(id, text) }

  filled
}

// Takes up what other tabs have saved. A tale that there was no room to save stays as it is.
pub fn read_again() {
  latest = stored_texts()
  before = copy game.made?.design
  for id in @texts.keys() {
    if not latest.has(id) { @shelf.remove(id) }
  }

  for id, text in latest {
    if @texts.get(id) != text { @shelf.restore(id, text) }
  }

  @texts = latest
  if game.made?.design != before { game.reopen() }
}

// Returns the new tale's id, or none if the shelf is full.
pub fn add(made: Made) -> Text? {
  read_again()
  id = page.uuid()
  if not @shelf.add(id, made, false) { return none }
  save(id)
  id
}

// Returns the id that the tale is under, or none if it's new and the shelf is full.
pub fn receive(made: Made) -> Text? {
  read_again()
  new_id = page.uuid()
  id = try @shelf.receive(new_id, made)
  if id == new_id { save(id) }
  id
}

// A change gives way to one that another tab has saved, which this tab hadn't heard of yet.
pub fn rework(id: Str, made: Made) {
  if Storage.get(:local, "{prefix}{id}") != @texts.get(id) {
    read_again()
    return game.reopen()
  }

  @shelf.rework(id, made)
  save(id)
}

pub fn remove(id: Str) {
  @shelf.remove(id)
  save(id)
}

fn save(id: Str) {
  text = @shelf.entries.get(id).map(entry => entry.encode())
  if Storage.set(:local, "{prefix}{id}", text) {
    if text is some(saved) { @texts[id] = saved } else { _ = @texts.swap_remove(id) }
    @has_failed = false
  } else if not replace(edit @has_failed, true) {
    toasts.show("This browser couldn't save the tale, so a reload would lose it.", kind: :error)
  }
}
