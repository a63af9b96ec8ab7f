// The sheet that's being filled in. It's saved in the browser, and every change can be undone.
import storage
import extra/undo
import ./rules/example
import ./rules/report { Report }
import ./rules/sheet { Sheet }

var history = undo.History<Sheet>.new(max_steps: 100)

// The history is dropped when another tab saves, since undoing past that would erase its work.
live store =
  storage.slot("night-shift-pay-claim", example.sheet(), on.outside_change: @history.clear())

pub live sheet = @store.value
pub live report = Report(@sheet)
pub live is_unreadable = @store.is_unreadable
pub live can_undo = @history.can_undo()
pub live can_redo = @history.can_redo()

pub fn change<E>(make_change: pure fn(edit Sheet) fails E) fails E {
  before = copy @sheet
  @store.change(it => make_change(edit it))
  if @sheet != before { @history.record(before) }
}

pub fn undo_change() {
  var restored = copy @sheet
  if @history.undo(edit restored) { @store.set(restored) }
}

pub fn redo_change() {
  var restored = copy @sheet
  if @history.redo(edit restored) { @store.set(restored) }
}
