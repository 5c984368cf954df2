// A button that acts on what it showed when it was pressed. Pressing a plain one would enter a
// half-typed name, which could change the button or move it before the click came.
import browser
import ./book { Book }
import ./desk

pub fn focused_field() -> HTMLInputElement? { document.active_element?.as<HTMLInputElement>() }

// `on.press` is given what `shows` was, once the name has been entered. That can change the book's
// ideas, but every section keeps its position.
pub view SteadyButton<T: Copy + Owned>(shows: T, on.press: T, children: view(), ...button) {
  var button: HTMLElement? = none
  var pressed_in: Book? = none

  // The second half of a double click would fall on whatever has taken this one's place.
  fn click(count: Int) {
    has_changed = @pressed_in.take() is some(book) and book != desk.book
    if count == 0 or (count == 1 and not has_changed) { press(shows) }
  }

  action press(take shown: T) {
    skip if running

    if focused_field() is not none {
      if not desk.is_up_to_date(desk.book) { return }
      if @button is some(element) { element.focus(prevent_scroll: true) }
      await next_draw()
    }

    await on.press(shown)
  }

  <button
    on.mount={@button = element}
    on.pointerdown={@pressed_in = desk.book}
    on.mousedown={if focused_field() is not none { event.prevent_default() }}
    on.click={click(event.click_count)}
    ...
  >
    children()
  </button>
}
