// Typing in the fields of Arrange: where it's kept, when it becomes a step, and what Undo does to
// it. A new field gets a case of `Field`, gives its keys to `handle_key`, and says in
// `undo_or_redo_in` what they do.
import ./editor
import ./keys
import ./rules/design { Change, gold_change }
import ./rules/field { Point }
import ./workshop

// A line is named by its position in the order.
pub type Field = title | line(Int) | gold | across | height

data Typing {
  // The title and the lines change the tale at each key. This is the one whose typing was the
  // latest step, while more of it would be part of that step.
  spell: Field? = none,
  // This waits for Enter, or for the focus to leave. It's none until something is typed.
  gold: Text? = none,
  // These wait for Move, and start as the chosen piece's place. None is text that isn't a number.
  across: Int? = none,
  height: Int? = none,
}

var typing = Typing {}

// In a field whose typing is still waiting, Undo drops it and Redo does nothing. Otherwise they
// work as their buttons do.
fn undo_or_redo_in(field: Field, is_undo: Bool) {
  match field {
    :gold if @is_unfinished => if is_undo { workshop.drop_work() }
    :across if @typing.across != @across => if is_undo { @typing.across = @across }
    :height if @typing.height != @height => if is_undo { @typing.height = @height }
    :title | :line(_) | :gold | :across | :height => if is_undo {
      editor.take_back()
    } else {
      editor.redo()
    }
  }
}

// Gold's typing is unfinished work, as a carried piece is. So other work finishes it first, and
// Escape or the buttons of Undo and Redo drop it. None of those touch a typed place.
pub live is_unfinished = @typing.gold is not none

// The press that leaves the field would clear a refusal before it was seen, so that's a toast.
pub fn finish() {
  if not @is_unfinished { return }
  submit_gold()
  workshop.toast_refusal()
}

pub fn drop() { @typing.gold = none }

// The next key in the title or a line starts a new step.
pub fn end_spell() { @typing.spell = none }

// The browser's own Undo and Redo run through every field's typing, and know of no other step. So a
// field keeps their keys from it, and acts once for each press.
pub fn handle_key(field: Field, event: KeyEvent) {
  action = keys.action_of(event) else return
  if action is not :undo | :redo { return }
  event.prevent_default()
  event.stop_propagation()
  if not event.repeat { undo_or_redo_in(field, action == :undo) }
}

// The browser also has them in its menus, and on other keys.
pub fn refuse_browsers_undo(event: TextEvent) {
  if event.input_type is "historyUndo" | "historyRedo" { event.prevent_default() }
}

// This is for a key's worth of typing in the title or a line.
pub fn write(field: Field, change: Change) {
  before = copy workshop.design
  workshop.apply(change, is_new_step: @typing.spell != field)

  // There's no step to go on with if the change was refused, or another tab's got in first.
  if workshop.design != before and editor.history.can_undo() { @typing.spell = field }
}

pub live gold_text = @typing.gold else workshop.design.gold.map(rails => "{rails}") else ""

pub fn write_gold(text: Text) { @typing.gold = text }

pub fn submit_gold() {
  text = @typing.gold.take() else return
  if gold_change(text) is some(change) {
    workshop.apply(change)
  } else {
    workshop.refuse(:bad_gold)
  }
}

// These two are tied to their figures, which only this file can do.
pub view AcrossInput() {
  <input inputmode="numeric" value={edit @typing.across} on.keydown={handle_key(:across, event)}/>
}

pub view HeightInput() {
  <input inputmode="numeric" value={edit @typing.height} on.keydown={handle_key(:height, event)}/>
}

live place = workshop.chosen?.place(workshop.proposed)
live across = @place?.x.to_int()
live height = @place?.height.to_int()

pub live has_place = @typing.across is not none and @typing.height is not none

task follow_piece {
  restart on workshop.chosen, @place

  show_place()
}

fn show_place() {
  @typing.across = @across
  @typing.height = @height
}

// Both figures are taken at once, so that a move never stops off somewhere on its way.
pub fn submit_place() {
  piece = workshop.chosen else return
  point = Point { x: F64(@typing.across else return), height: F64(@typing.height else return) }
  workshop.apply(piece.moved_to(point))
  if workshop.refusal.is_empty() { show_place() }
}
