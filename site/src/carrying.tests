import test_tabs { css, open_tab, wait }
import ./steps { choose, flagged, open_outline, titles }

with test_tabs

test "picking a section up marks just its safe places" {
  tab = open_tab("/")
  tab.click("Move The first rise")

  // It has to stay between Mixing and Shaping.
  expect tab.count(css(".place.safe")) == 2
  expect tab.is_visible("Safe: after “Mixing”") and tab.is_visible("Safe: first inside “Mixing”")
  tab.hover("Not safe: after “Reading a formula”")
  expect tab.has_text(css(".verdict"), "“The first rise” would use autolyse unexplained.")
  tab.hover("Not safe: after “Scoring”")
  expect tab.has_text(
    css(".verdict"),
    "“Shaping” would use bulk rise unexplained (and 1 more like it).",
  )
  expect tab.is_visible(css("#aimed-place:not(.safe)"))
  tab.click("Cancel")
  expect tab.count(css(".place")) == 0 and tab.is_disabled("Undo")
}

test "a safe move can mend a problem" {
  tab = open_tab("/")
  tab.click("Move Reading a formula")
  tab.hover("Safe: after “Flour”")
  expect tab.is_visible(css("#aimed-place.safe"))
  expect tab.has_text(
    css(".verdict"),
    "“Water and salt” would use baker’s percentage after it’s explained.",
  )
  tab.click("Safe: after “Flour”")
  expect titles(tab)[1..4] == ["1.1 Flour", "1.2 Reading a formula", "1.3 Water and salt"]
  expect flagged(tab) == ["acidity", "crumb"]
  expect tab.is_visible("“Reading a formula” is now after “Flour”. 1 problem mended.")
}

test "an unsafe move is made with a warning, and can be undone" {
  tab = open_tab("/")
  tab.click("Move Mixing")
  tab.click("Not safe: after “Enzymes at work”")
  expect flagged(tab) == ["baker’s percentage", "autolyse", "acidity", "crumb"]
  expect tab.is_visible(
    "“Mixing” is now after “Enzymes at work”. 1 problem added. This puts it inside “Under the microscope”, which is optional."
  )
  tab.click("Undo")
  expect titles(tab)[12] == "3.2 Mixing"
}

test "it isn't safe to put a use before its only introduction, though that's optional" {
  tab = open_outline(["A (optional)", "Introduces: x", each("B (optional)", "B"), "Relies on: x"])
  tab.click("Move B")
  expect tab.is_visible("Not safe: at the start of the book")
  tab.click("Move A")
  tab.hover("Not safe: after “B”")
  expect tab.has_text(css(".verdict"), "“B” would use x before even its optional introduction.")
  tab.click("Not safe: after “B”")
  expect tab.is_visible("“A” is now after “B”. 1 problem made worse.")
}

test "the keys move a section, and it keeps the focus" {
  tab = open_tab("/")
  tab.press_in("Move Mixing", "enter")
  for key in ["up", "up", "up", "down", "left"] { tab.press(key) }
  expect tab.texts(css(".verdict strong")) == ["Safe after “The starter”"]
  tab.press("enter")
  expect titles(tab)[10..12] == ["3 Mixing", "4 Making the dough"]
  expect tab.is_focused("Move Mixing")
}

test "Escape or a second click on the handle puts a section back" {
  tab = open_tab("/")
  tab.press_in("Move Mixing", "enter")
  tab.press("up")
  tab.press("escape")
  expect tab.count(css(".place")) == 0
  tab.click("Move Mixing")
  tab.hover("Safe: after “The starter”")
  tab.click("Move Mixing")
  expect tab.count(css(".place")) == 0 and tab.is_disabled("Undo")
}

test "a folded chapter takes a section at its end, and opens to show it" {
  tab = open_tab("/")
  tab.click("Fold The starter")
  tab.click("Move Mixing")
  expect not tab.is_visible("Not safe: after “Enzymes at work”")
  tab.click("Safe: after “Under the microscope”")
  expect titles(tab)[10] == "2.4 Mixing"
}

test "a section that was put back under a fold isn't picked up by unfolding" {
  tab = open_outline(["A", " B"])
  tab.click("Move B")
  tab.press_in("Fold A", "enter")
  tab.press("escape")
  tab.click("Unfold A")
  expect tab.count(css(".place")) == 0
}

test "whatever hides a carried section puts it back, and other folds don't" {
  set_time_limit(120s)
  (hide, show, stays_in_hand) = each(
    ("Fold A", "Unfold A", false),
    ("Fold B", "Unfold B", false),
    ("Fold all", "Unfold all", false),
    ("Contents", "Outline", false),
    ("Fold C", "Unfold C", true),
  )
  tab = open_outline(["A", " B", "  C", "   D"])
  for button in ["Move C", hide, show] { tab.press_in(button, "enter") }
  expect tab.is_visible(css(".verdict")) == stays_in_hand
}

test "a section is put back if another tab changes the book" {
  (first, second) = (open_tab("/"), open_tab("/"))
  first.click("Move Mixing")
  second.click("Add a chapter")
  expect first.count(css(".place")) == 0
}

test "a mouse that's resting where a place appears doesn't take the aim from the keys" {
  tab = open_tab("/")
  tab.point_at(css("#section-2"), 300.0, 2.0)
  tab.press_in("Move Mixing", "enter")
  wait(1s)
  expect tab.texts(css(".verdict strong")) == ["Moving “Mixing”"]
}

test "every place that a fold doesn't hide is drawn, and a click on it lands there" {
  (label, landed) = each(
    ("Not safe: at the start of the book", "1 D"),
    ("Safe: after “A”", "2 D"),
    ("Safe: after “B”", "1.2 D"),
    ("Safe: after “E”", "3 D"),
    ("Safe: first inside “E”", "2.1 D"),
  )
  tab = open_outline(["A", " B", "  C", "Introduces: x", "D", "Relies on: x", "E"])
  tab.click("Fold A")
  tab.click("Move D")
  expect tab.count(css(".place")) == 5 and tab.count(css(".place.safe")) == 4
  tab.click(label)
  expect titles(tab).has(landed)
}

test "a place that was judged before an idea was typed can't be taken" {
  tab = open_outline(["A", "Introduces: x", "B"])
  choose(tab, "2 B")
  tab.click("Show places")
  tab.type("Relies on", "x")
  place = "Safe: at the start of the book"
  if each(true, false) { tab.click(place) } else { tab.tap(place) }
  expect tab.texts(css(".section")) == ["1 A x", "2 B x"]
}

const hemp_in_history = """
  Rope
  History (optional)
    Ropewalks
      Relies on: hemp
  Loops
  Games (optional)
  """

test "a safe move into optional reading says so, before and after" {
  tab = open_outline([hemp_in_history])
  tab.click("Move Loops")
  expect tab.count(css(".place")) == 9 and tab.count(css(".place.safe")) == 9
  tab.hover("Safe: first inside “Rope”")
  expect tab.texts(css(".verdict p"))
    == ["Safe first inside “Rope” Nothing new is left unexplained."]
  sentence = "This puts it inside “History”, which is optional."
  tab.hover("Safe: after “Ropewalks”")
  expect tab.texts(css(".verdict p"))
    == ["Safe after “Ropewalks” Nothing new is left unexplained. {sentence}"]
  tab.click("Safe: after “Ropewalks”")
  expect tab.is_visible("“Loops” is now after “Ropewalks”. {sentence}")
}

test "it isn't safe to show a listed problem to new readers" {
  tab = open_outline([hemp_in_history])
  tab.click("Move Ropewalks")
  expect tab.count(css(".place")) == 9 and tab.count(css(".place.safe")) == 1
  expect tab.is_visible("Safe: first inside “History”")
  tab.hover("Not safe: after “Loops”")
  expect tab.texts(css(".verdict p")) == [
    "Not safe after “Loops” “Ropewalks” would use hemp unexplained for new readers. This takes it out of “History”, which is optional.",
  ]
  tab.click("Not safe: first inside “Games”")
  expect tab.is_visible(
    "“Ropewalks” is now first inside “Games”. 1 problem made worse. This takes it out of “History”, which is optional. This puts it inside “Games”, which is optional."
  )
}

test "a use has to stay after each of its optional introductions" {
  tab = open_outline([
    "History (optional)", "Introduces: lay", "Fibres (optional)", "Introduces: lay", "Loops",
    "Relies on: lay",
  ])
  tab.click("Move Loops")
  for place in ["first inside “History”", "first inside “Fibres”", "after “Fibres”"] {
    expect tab.is_visible("Safe: {place}")
  }

  expect tab.is_visible("Not safe: at the start of the book")
  expect tab.is_visible("Not safe: after “History”")
}

test "a long warning doesn't cover the place that the keys have scrolled up to" {
  tab = open_outline([
    "Games (optional)",
    " Skipping\n".repeat(10),
    "History (optional)",
    "Introduces: lay",
    " Ropewalks",
    "Relies on: hemp, lay",
  ])
  tab.resize(360, 400)
  tab.press_in("Move Ropewalks", "enter")
  for _ in 0..9 { tab.press("up") }
  wait(1s)
  expect not tab.bounding_box(css("#aimed-place")).overlaps(tab.bounding_box(css(".verdict")))
}
