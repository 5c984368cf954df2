// The history of what's been typed in one field, and isn't in the book yet. The book's own history
// is in desk.stet, and undo_keys.stet chooses between the two.
import browser
import extra/undo
import ./desk { Direction }
import ./half_typed { focused_field }

// What this field has held since it was last entered, and since the book last changed.
var edited_field: HTMLInputElement? = none
var history = undo.History<Text>.new()

// A run of one kind of edit, such as inserting or deleting, is one step.
var last_kind: Text? = none

// A field calls this as it enters a name.
pub fn forget() {
  @history.clear()
  @last_kind = none
}

// A title is in the book as it's typed, so it's the book's Undo that takes that back.
task forget_on_change {
  restart on desk.book

  forget()
}

// This has to be called before the edit is made.
pub fn record_edit(edited: HTMLInputElement, kind: Str) {
  if @is_restoring { return }
  if edited != @edited_field { forget() }
  if @last_kind != kind { @history.record(edited.value) }
  (@edited_field, @last_kind) = (edited, kind)
}

// Returns false if the field that has the cursor has no typing to take back, or to bring back.
pub fn travel_in_field(direction: Direction) -> Bool {
  focused = focused_field() else return false
  if focused != @edited_field { return false }
  @last_kind = none

  // A step may have changed nothing, as Backspace does in an empty field.
  var text = focused.value
  while text == focused.value {
    has_moved = match direction {
      :undo => @history.undo(edit text)
      :redo => @history.redo(edit text)
    }

    if not has_moved { return false }
  }

  restore(focused, text)
  true
}

// A browser may report the edit that `restore` makes, which isn't one of the author's steps.
var is_restoring = false

// A field's view doesn't hear of a value that's merely set, but only of an edit. So this sets the
// text with a space too many, and has the browser delete that. Inserting the text wouldn't do,
// since an inserted comma would end a name.
fn restore(focused: HTMLInputElement, text: Str) {
  focused.value = "{text} "
  @is_restoring = true
  _ = document.exec_command(:delete)
  @is_restoring = false
}
