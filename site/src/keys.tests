import test_tabs
import ./steps { add_idea, flagged, open_outline, saved_book, summary, titles }

with test_tabs

const splicing = """
  Rope
    Introduces: bight
  Splicing
    Relies on: eye
  """

test "Ctrl+Z after a merge undoes the merge" {
  tab = open_outline([splicing])
  tab.click("Ideas")
  add_idea(tab, "Rename bight", "eye")
  tab.press("ctrl+z")
  tab.click("Outline")
  expect summary(saved_book(tab)) == "Rope +bight; Splicing <eye" and flagged(tab) == ["eye"]
  tab.click("Redo")
  expect summary(saved_book(tab)) == "Rope +eye; Splicing <eye" and flagged(tab) == []
}

test "Ctrl+Z in a field with no typing undoes the last change, and leaves the other fields alone" {
  tab = open_outline([splicing])
  tab.type("Book title", "Knots")
  tab.click("Add a chapter")
  tab.press("ctrl+z")
  expect titles(tab) == ["1 Rope", "2 Splicing"] and tab.value("Book title") == "Knots"
  tab.click("Add a chapter")
  tab.type("Section title", "Care")
  add_idea(tab, "Introduces", "coil")
  tab.press("ctrl+z")
  expect summary(saved_book(tab)) == "Rope +bight; Splicing <eye; Care"
  expect tab.value("Introduces") == ""
}
