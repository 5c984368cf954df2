import test_tabs { css, open_tab }
import ./steps { add_idea, bends_and_hitches, choose, flagged, introduced, open_outline, titles }

with test_tabs

test "each problem says why, and its button mends it" {
  tab = open_tab("/")
  expect tab.is_visible("3 unexplained uses")
  expect tab.texts(css(".problems p")) == [
    "1.2 Water and salt relies on baker’s percentage, which isn’t introduced until 3.1 Reading a formula.",
    "4.1 A night in the fridge relies on acidity, but its readers may have skipped 2.3.1 The bacteria, which is optional.",
    "5.1 Dense loaves relies on crumb, which is never introduced.",
  ]
  tab.double_click("Put “Reading a formula” after “Flour”")
  expect flagged(tab) == ["acidity", "crumb"]
  tab.click("Make “Under the microscope” required")
  expect flagged(tab) == ["crumb"] and tab.is_visible("1 unexplained use")
  tab.click("Introduce crumb in 5.1")
  expect tab.is_visible("Nothing is used before it’s explained")
}

test "a problem leads to its section, even in a folded chapter" {
  tab = open_tab("/")
  tab.click("Fold all")
  tab.click("5.1 Dense loaves")
  expect tab.texts(css(".selected .title")) == ["5.1 Dense loaves"]
  expect tab.texts(css(".editor .problems b")) == ["crumb"]
}

test "a button puts a required chapter before the optional one that needs it, and not inside" {
  tab = open_outline([
    "History (optional)", " Old knots", "Relies on: lay", "Rope", "Introduces: lay", " Care",
  ])
  expect tab.texts(css(".remedy")) == ["Put “Rope” at the start of the book"]
  expect tab.count(css(".problems small")) == 0
  tab.click(css(".remedy"))
  expect tab.is_visible("“Rope” is now at the start of the book. 1 problem mended.")
  expect titles(tab) == ["1 Rope", "1.1 Care", "2 History optional", "2.1 Old knots"]
  expect tab.is_visible("Nothing is used before it’s explained")
}

const lay_in_history = """
  Rope
    Coiling
      Relies on: lay
    Fibres
      Introduces: hemp
  History (optional)
    Ropewalks
      Introduces: lay
  """

test "a button doesn't put a use inside the optional branch that explains it" {
  tab = open_outline([lay_in_history, "Relies on: hemp"])
  expect tab.texts(css(".remedy")) == ["Introduce lay in 1.1"]
}

test "a button that takes a section out of optional reading says so, before and after" {
  tab = open_outline([lay_in_history])
  if each(false, true) { choose(tab, "1.1 Coiling") }
  sentence = "This takes it out of “History”, which is optional."
  expect tab.texts(css(".problems small")) == [sentence]
  tab.click("Put “Ropewalks” first inside “Rope”")
  expect tab.is_visible("“Ropewalks” is now first inside “Rope”. 1 problem mended. {sentence}")
}

test "a problem's first button removes no heading" {
  tab = open_outline([
    "Emergencies",
    " Rescue",
    "Relies on: bowline",
    "Loops",
    " The bowline",
    "Introduces: bowline",
  ])
  tab.click("Put “The bowline” first inside “Emergencies”")
  expect titles(tab) == ["1 Emergencies", "1.1 The bowline", "1.2 Rescue", "2 Loops"]
}

test "a late introduction in a circle says so, until one of its ideas has a second introduction" {
  tab = open_outline([bends_and_hitches])
  if each(false, true) { choose(tab, "1 Bends") }
  expect tab.texts(css(".circle")) == [
    "No order can explain all of these: 1 Bends needs hitch from 3 Hitches, which needs loop from 2 Loops, which needs bend from 1 Bends.",
  ]
  expect tab.texts(css(".remedy")) == ["Introduce hitch in 1"]
  tab.click("Add a chapter")
  tab.type("Section title", "Glossary")
  add_idea(tab, "Introduces", "loop")
  tab.click("1 to mend")
  expect tab.count(css(".problems li")) == 1 and tab.count(css(".circle")) == 0
}
