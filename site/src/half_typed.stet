// How a press keeps to what it was on while a name is half typed.
//
// A browser leaves a field as soon as a press begins, and leaving enters the name. So the book can
// change before the click comes, and what was pressed can move, or come to mean something else.
// The simple cure is to put off entering the name until the click, so a new button or link should
// be a `SteadyButton`. Three controls can't be one, and the reasons are given below.
//
//   Control             The name is entered             The press is kept in place by
//   a button or link    at the click, before it acts    nothing moving until then
//   a chip              at the click, by the chip       nothing moving until then
//   an outline's row    at the press, or at the lift    the row capturing the pointer
//   a name in Ideas     at the press, by the browser    the name keeping its field
import browser
import ./book { Book }
import ./clicks { Click, click_of }
import ./desk
import ./outline { Idea }

// Only this field can have a half-typed name.
pub fn focused_field() -> HTMLInputElement? { document.active_element?.as<HTMLInputElement>() }

// `on.press` is given what `shows` was, once the name has been entered. That can change the book's
// ideas, but every section keeps its position.
pub view SteadyButton<T: Copy + Owned>(shows: T, on.press: T, children: view(), ...button) {
  var button: HTMLElement? = none
  var pressed_in: Book? = none

  fn take_click(click: Click) {
    has_changed = @pressed_in.take() is some(book) and book != desk.book
    match click {
      :by_key => press(shows)
      :single => if not has_changed { press(shows) }
      :repeated => {}  // This button may have taken the place of the one that was meant.
    }
  }

  action press(take shown: T) {
    skip if running

    if focused_field() is not none {
      if not desk.is_up_to_date(desk.book) { return }
      if @button is some(element) { element.focus(prevent_scroll: true) }
      await next_draw()
    }

    await on.press(shown)
  }

  <button
    on.mount={@button = element}
    on.pointerdown={@pressed_in = desk.book}
    on.mousedown={if focused_field() is not none { event.prevent_default() }}
    on.click={take_click(click_of(event.click_count))}
    ...
  >
    children()
  </button>
}

// A chip belongs to its field, so it never takes the focus as a button would. Its click enters the
// name itself, which lets entering one idea and removing another be a single change.
pub fn press_chip(event: PointerEvent) { event.prevent_default() }

// A press on a row may become a drag, whose places have to be judged with the name in the book, so
// it can't wait for a click. A finger may only be scrolling, and waits for `enter_name` at the
// lift.
pub fn press_row(event: PointerEvent) {
  if event.touch or not enter_name() { return }

  // A new idea can push the rows down, and a click should still go to the one that was pressed.
  pressed = browser.event_of(event.handle)?.target?.as<browser.Element>() else return
  pressed.set_pointer_capture(event.id)
}

// Leaves the field, and returns whether one had the focus.
pub fn enter_name() -> Bool {
  field = focused_field() else return false
  field.blur()
  true
}

// A name in Ideas is a field too, and only the browser's own press can put the cursor where it was
// aimed. So the other name is entered at once, and may merge or sort the rows. idea_rows.stet keeps
// the pressed name in its field, and asks for it here in case that has gone to another page.
var pressed_name: Idea? = none

pub fn press_name(name: Idea) { @pressed_name = name }

// Once the cursor has arrived in a name, there's no press left to follow.
pub fn end_name_press() { @pressed_name = none }

pub fn take_pressed_name() -> Idea? { @pressed_name.take() }

// If the first half of a double click on a name moves the rows, the second can fall on anything, so
// this listens on the whole window, for as long as the view that calls it is drawn. It selects the
// name that the first half was on.
pub fn keep_double_clicks_together() {
  window.on_mousedown(event => {
    field = focused_field() else return
    if click_of(event.detail) != :repeated or field.is_same_node(event.target?.as<Node>()) {
      return
    }

    event.prevent_default()
    field.select()
  }, capture: true)
}
