// A section's ideas as chips, with a field in which to add one or correct one.
import page
import widgets/combobox
import ./desk
import ./field_history
import ./half_typed
import ./outline { Idea }
import ./spelling { key_of }

// Only a comma, a tab or a line break ends a name.
fn names_in(text: Str) -> List<Text> {
  var commas: Text = text
  for ending in ["\t", "\r", "\n"] { commas = commas.replace(ending, ",") }
  commas.split(',').list().map(name => "{name}")
}

pub view IdeaField(label: Str, ideas: [Idea], unexplained: [Idea] = [], on.change: List<Text>) {
  var id = page.uuid()
  var typed = ""
  var announcement = ""

  // This idea's chip is in the field. The book keeps it until the correction is entered.
  var corrected: Idea? = none
  live chips = ideas.filter(idea => idea != @corrected)
  live suggested =
    desk.book.ideas().filter(idea => not @chips.has(idea) and key_of(idea).contains(key_of(@typed)))
  live list = combobox.choices(@suggested, on.pick: enter([value]))

  // Leaving the field mustn't bring back an idea that Undo or another tab has taken away.
  task drop_correction {
    run while @corrected is some(idea) and not ideas.has(idea)

    clear()
  }

  fn clear() {
    (@typed, @corrected) = ("", none)
    field_history.forget()
  }

  // A chip that's left as it was stays whole, even if its name has a comma.
  fn typed_names() -> List<Text> {
    if @typed == @corrected { [@typed] } else { names_in(@typed) }
  }

  // Empties the field, and returns the section's ideas with these names among them.
  fn with_entered(entered: [Text]) -> List<Text> {
    (replaced, names) = (copy @corrected, entered.filter(name => not name.is_blank()))
    clear()
    if not names.is_empty() {
      @announcement = "Added: {names.map(name => name.trim()).join(", ")}"
    } else if replaced is some(idea) {
      @announcement = "Removed: {idea}"
    }

    at = ideas.find_where(idea => idea == replaced) else return ideas + names
    ideas[..at] + names + ideas[at + 1..]
  }

  fn enter(names: [Text]) {
    changed = with_entered(names)
    if changed != ideas { on.change(changed) }
  }

  fn finish() {
    enter(typed_names())
    @list.close()
  }

  fn correct(idea: Idea) {
    finish()
    (@typed, @corrected, @announcement) = (idea, idea, "Editing: {idea}")
    Window.focus("field-{@id}")
  }

  fn remove(idea: Idea) {
    on.change(with_entered(typed_names()).filter(name => key_of(name) != key_of(idea)))
    @announcement = "Removed: {idea}"
    @list.close()
    Window.focus("field-{@id}")
  }

  fn take_input(text: Str, event: TextEvent) {
    @typed = text
    @list.start_over()
    if event.is_composing or not event.text.has(',') { return }
    caret = event.selection?.1 else text.size
    (ended, some(begun)) = text[..caret].cut_last(',') else return
    enter(names_in(ended))
    @typed = "{begun}{text[caret..]}"
    Window.place_caret("field-{@id}", begun)
  }

  // The browser would turn a line break into a space.
  fn take_paste(event: TextEvent) {
    if names_in(event.text).size == 1 { return }
    event.prevent_default()
    (from, to) = event.selection else (@typed.size, @typed.size)
    enter(names_in("{@typed[..from]}{event.text}{@typed[to..]}"))
  }

  fn press_in_field(key: KeyEvent) {
    if @list.is_open and @list.press(key) { return }
    match key.key {
      "ArrowDown" | "ArrowUp" => @list.open()
      "Enter" => finish()
      "Escape" if @corrected is not none => {
        clear()
        key.stop_propagation()
      }
      "Backspace" if @typed.is_empty() and not key.repeat => if @corrected is not none {
        enter([])
      } else {
        correct(copy (@chips.last() else return))
      }
      "ArrowLeft" if @typed.is_empty() => focus_chip(@chips.size - 1)
      else => return
    }

    key.prevent_default()
  }

  fn press_on_chip(key: KeyEvent, at: Int, idea: Idea) {
    match key.key {
      "ArrowLeft" => focus_chip(at - 1)
      "ArrowRight" => focus_chip(at + 1)
      "Home" => focus_chip(0)
      "End" => focus_chip(@chips.size)
      "Backspace" => if not key.repeat { correct(idea) }
      "Delete" | "Enter" | " " => if not key.repeat { remove(idea) }
      else => return
    }

    key.prevent_default()
  }

  // The field comes after the last chip.
  fn focus_chip(at: Int) {
    if at >= 0 {
      Window.focus(if at < @chips.size { "chip-{@id}-{at}" } else { "field-{@id}" })
    }
  }

  <div class="idea-field">
    <span aria-hidden="true">{label}</span>
    <div class="multi-select">
      for at, idea in @chips key idea {
        <span class="chip" on.mousedown={half_typed.press_chip(event)}>
          <span
            role="button"
            tabindex="-1"
            on.click={correct(idea)}
            on.keydown.enter={correct(idea)}
          >
            <span class.unexplained={unexplained.has(idea)}>{idea}</span>
          </span>
          <span
            id="chip-{@id}-{at}"
            class="chip-remove"
            role="button"
            tabindex="-1"
            aria-label="Remove: {idea}"
            on.click={remove(idea)}
            on.keydown={press_on_chip(event, at, idea)}
          >
            " ×"
          </span>
        </span>
      }
      <input
        id="field-{@id}"
        type="text"
        role="combobox"
        autocomplete="off"
        placeholder="Add…"
        aria-label={label}
        aria-autocomplete="list"
        aria-controls={@list.id}
        aria-expanded={@list.is_showing}
        aria-activedescendant={@list.active_id}
        value={@typed}
        on.input={take_input(value, event)}
        on.paste={take_paste(event)}
        on.keydown={press_in_field(event)}
        on.click={@list.open()}
        on.blur={finish()}
      />
      <combobox.Listbox list={@list}>
        view row(idea) { {idea} }
      </combobox.Listbox>
      <span class="sr-only" role="status">{@announcement}</span>
    </div>
  </div>
}
