// Undo and redo by key, which go through the field's history before they touch the book's. The
// browser has a third, for all the fields at once. That knows nothing of the book, so only a dialog
// may use it.
import browser
import widgets/shortcuts
import ./desk { Direction }
import ./field_history

// These aren't among keys.stet's commands, since they have to work in a field too, where those are
// left to the browser.
pub fn direction_of(key: KeyEvent) -> Direction? {
  match try shortcuts.keys_of(key) {
    "mod+z" => :undo
    "mod+shift+z" | "mod+y" => :redo
    else => none
  }
}

pub fn undo_or_redo(direction: Direction) {
  if document.query_selector("dialog[open]") is not none { return }
  if not field_history.travel_in_field(direction) { desk.travel_in_book(direction) }
}

pub fn before_edit(event: TextEvent) {
  target = browser.event_of(event.handle)?.target?.as<browser.Element>() else return
  if target.closest("dialog") is not none { return }

  // These come from the browser's own menus, or from a key that was pressed in a dialog.
  if event.input_type is "historyUndo" | "historyRedo" {
    event.prevent_default()
    undo_or_redo(if event.input_type == "historyUndo" { :undo } else { :redo })
  } else if target.as<HTMLInputElement>() is some(edited) {
    field_history.record_edit(edited, event.input_type)
  }
}
