import test_tabs { wait }
import ./plain_text { read_book }
import ./steps { add_idea, choose_by_key, open_outline, saved_book, show_screen, splicing }

with test_tabs

test "in each field, the keys take back typing and bring it back, before they touch the book" {
  (screen, field) = each(
    ("Outline", "Introduces"),
    ("Outline", "Relies on"),
    ("Ideas", "Rename eye"),
    ("Ideas", "Find an idea"),
  )
  redo = each("ctrl+shift+z", "ctrl+y")
  tab = open_outline([splicing])
  tab.type("Book title", "Knots")
  choose_by_key(tab, 1)
  show_screen(tab, screen)
  before = tab.value(field)
  tab.type(field, "ey")
  tab.press("ctrl+z")
  expect tab.value(field) == before
  tab.press(redo)
  wait(1s)
  expect tab.value(field) == "ey" and saved_book(tab).title == "Knots"
  tab.press("ctrl+z")
  tab.press("ctrl+z")
  expect tab.value(field) == before and saved_book(tab) == read_book(splicing)
  tab.press(redo)
  expect tab.value(field) == before and saved_book(tab).title == "Knots"
}

test "taking back the correction of a name with a comma leaves it whole" {
  tab = open_outline([splicing])
  show_screen(tab, "Ideas")
  add_idea(tab, "Rename bight", "f(x, y)")
  show_screen(tab, "Outline")
  choose_by_key(tab, 1)
  tab.press_in("Introduces", "backspace")
  tab.type("Introduces", "g")
  tab.press("ctrl+z")
  expect tab.value("Introduces") == "f(x, y)"
  tab.press("enter")
  expect saved_book(tab).sections[0].introduces == ["f(x, y)"]
}
