// Undo and redo by key, which take back the latest typing before they touch the book. The browser
// has one history for all the fields, which knows nothing of the book, so only a dialog may use it.
import browser
import extra/undo
import ./desk { Direction }
import ./half_typed { focused_field }

// What this field has held since it was last entered, and since the book last changed.
var field: HTMLInputElement? = none
var history = undo.History<Text>.new()

// A run of one kind of edit, such as inserting or deleting, is one step.
var last_kind: Text? = none

// A field calls this as it enters a name.
pub fn forget() {
  @history.clear()
  @last_kind = none
}

// A title is in the book as it's typed, so it's the book's Undo that takes that back.
task forget_on_change {
  restart on desk.book

  forget()
}

pub fn before_edit(event: TextEvent) {
  target = browser.event_of(event.handle)?.target?.as<browser.Element>() else return
  if target.closest("dialog") is not none { return }

  // These come from the browser's own menus, or from a key that was pressed in a dialog.
  if event.input_type is "historyUndo" | "historyRedo" {
    event.prevent_default()
    travel(if event.input_type == "historyUndo" { :undo } else { :redo })
  } else if target.as<HTMLInputElement>() is some(edited) {
    if edited != @field { forget() }
    if @last_kind != event.input_type { @history.record(edited.value) }
    (@field, @last_kind) = (edited, event.input_type)
  }
}

pub fn travel(direction: Direction) {
  if document.query_selector("dialog[open]") is not none { return }
  if not travel_in_field(direction) { desk.travel(direction) }
}

// Returns false if the field that has the cursor has no typing to take back, or to bring back.
fn travel_in_field(direction: Direction) -> Bool {
  focused = focused_field() else return false
  if focused != @field { return false }
  @last_kind = none

  // A step may have changed nothing, as Backspace does in an empty field.
  var text = focused.value
  while text == focused.value {
    has_moved = match direction {
      :undo => @history.undo(edit text)
      :redo => @history.redo(edit text)
    }

    if not has_moved { return false }
  }

  // A field only hears of an edit. This one is a deletion, since an inserted comma would end a
  // name. A browser may tell `before_edit` of it, and it isn't a step.
  focused.value = "{text} "
  @last_kind = "deleteContentBackward"
  _ = document.exec_command(:delete)
  @last_kind = none
  true
}
