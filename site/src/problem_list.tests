import test_tabs { css, open_tab }
import ./steps { flagged }

with test_tabs

test "each problem says why, and its button mends it" {
  tab = open_tab("/")
  expect tab.is_visible("3 unexplained uses")
  expect tab.texts(css(".problems p")) == [
    "1.2 Water and salt relies on baker’s percentage, which isn’t introduced until 3.1 Reading a formula.",
    "4.1 A night in the fridge relies on acidity, but its readers may have skipped 2.3.1 The bacteria, which is optional.",
    "5.1 Dense loaves relies on crumb, which is never introduced.",
  ]
  tab.double_click("Put “Reading a formula” after “Flour”")
  expect flagged(tab) == ["acidity", "crumb"]
  tab.click("Make “Under the microscope” required")
  expect flagged(tab) == ["crumb"] and tab.is_visible("1 unexplained use")
  tab.click("Introduce crumb in 5.1")
  expect tab.is_visible("Nothing is used before it’s explained")
}

test "a problem leads to its section, even in a folded chapter" {
  tab = open_tab("/")
  tab.click("Fold all")
  tab.click("5.1 Dense loaves")
  expect tab.texts(css(".selected .title")) == ["5.1 Dense loaves"]
  expect tab.texts(css(".editor .problems b")) == ["crumb"]
}
