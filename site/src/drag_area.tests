import test_tabs { BrowserTab, css, open_tab, wait }
import ./steps { flagged, titles }

with test_tabs

// In the sample, a section's id is its row's number, counted from 1.
const flour = "#section-2"
const formula = "#section-12"

// This ends just under "Flour", with the button still down.
fn drag_formula_up(tab: BrowserTab, sideways: F64 = 0.0) {
  tab.point_at(css(formula), 150.0, 18.0)
  tab.pointer_down()
  tab.point_at(css(flour), 150.0 + sideways, 30.0)
}

test "safe places light up during a drag, and the drop lands where it was aimed" {
  tab = open_tab("/")
  drag_formula_up(tab)
  expect tab.texts(css(".verdict strong")) == ["Safe after “Flour”"]
  (line, row) = (tab.bounding_box(css("#aimed-place")), tab.bounding_box(css(flour)))
  expect line.y < row.y + row.height < line.y + line.height
  tab.pointer_up()
  expect titles(tab)[2] == "1.2 Reading a formula" and flagged(tab) == ["acidity", "crumb"]
  expect tab.count(css(".place")) == 0 and tab.count(css(".selected")) == 0
}

test "dragging sideways chooses the depth" {
  tab = open_tab("/")
  drag_formula_up(tab, sideways: 40.0)
  tab.pointer_up()
  expect titles(tab)[2] == "1.1.1 Reading a formula"
}

test "nothing moves after Escape, a drop outside the outline, or a drop on the row itself" {
  tab = open_tab("/")
  drag_formula_up(tab)
  tab.press("escape")
  tab.pointer_up()
  drag_formula_up(tab, sideways: 850.0)
  expect tab.is_visible("Let go here to leave it where it was.")
  tab.pointer_up()
  drag_formula_up(tab)
  tab.point_at(css(formula), 150.0, 30.0)
  expect tab.texts(css(".verdict strong")) == ["Moving “Reading a formula”"]
  tab.pointer_up()
  expect tab.is_disabled("Undo") and tab.count(css(".place")) == 0
}

test "the page scrolls while a section is held at its edge" {
  tab = open_tab("/")
  drag_formula_up(tab)
  tab.point_at(css(".top-bar"), 263.0, 795.0)
  wait(2s)
  tab.point_at(css("#section-22"), 150.0, 30.0)
  expect tab.bounding_box(css(flour)).y < 0.0
  tab.pointer_up()
  expect titles(tab).last() == "5.3 Reading a formula"
}

test "a finger drags by the handle, and an interrupted touch moves nothing" {
  tab = open_tab("/")
  tab.finger_down("Move Reading a formula", 12.0, 12.0)
  tab.finger_move(css(flour), 36.0, 30.0)
  expect tab.is_visible(css("#aimed-place"))
  tab.cancel_touch()
  expect tab.is_disabled("Undo") and tab.count(css(".place")) == 0
  tab.finger_down("Move Reading a formula", 12.0, 12.0)
  tab.finger_move(css(flour), 36.0, 30.0)
  tab.finger_up()
  expect titles(tab)[2] == "1.2 Reading a formula"
}
