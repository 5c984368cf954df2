import test_tabs { BrowserTab, css, open_tab, role, wait }
import ./steps {
  choose, choose_by_key, flagged, introduced, open_outline, saved_book, splicing, summary,
}

with test_tabs

fn open_index() -> BrowserTab {
  tab = open_tab("/")
  tab.click("Ideas")
  tab
}

// Which of the sample's 22 sections a mark is drawn over.
fn marked_position(tab: BrowserTab, kind: Str) -> Int? {
  (line, mark) = (tab.bounding_box(css(".timeline")), tab.bounding_box(css(".timeline .{kind}")))
  ((mark.x + mark.width / 2.0 - line.x) / line.width * 22.0).floor().to_int()
}

test "an idea's row says where it's introduced and used, and leads there" {
  tab = open_index()
  expect tab.count(css(".timeline")) == 15 and tab.texts(css("tbody tr")).last() == "Nowhere 1 1"
  tab.type("Find an idea", "acid")
  tab.press("enter")
  expect tab.texts(css("tbody tr")) == ["2.3.1 The bacteria 2 1"]
  expect marked_position(tab, "introduced") == 8
  expect marked_position(tab, "relied_on") == 9
  expect marked_position(tab, "unexplained") == 16
  tab.click("2.3.1 The bacteria")
  expect tab.value("Section title") == "The bacteria"
}

test "the keys can find out where an idea is used" {
  tab = open_index()
  tab.press_in("2.3.1 The bacteria", "tab")
  wait(1s)
  expect tab.texts(role(:tooltip)) == ["Used in 2.3.2, 4.1 (unexplained)"]
}

test "a blank name is refused, and another idea's name merges the two" {
  tab = open_index()
  tab.type("Rename crumb", " ")
  tab.press("enter")
  expect tab.value("Rename crumb") == "crumb" and tab.is_disabled("Undo")
  tab.type("Rename crumb", "Gluten")
  tab.click("Outline")
  expect flagged(tab) == ["baker’s percentage", "acidity"]
  expect tab.texts(css("#section-21 .idea")) == ["starter", "gluten"]
}

test "Escape doesn't cancel a rename" {
  tab = open_outline([splicing])
  tab.click("Ideas")
  tab.type("Rename bight", "eye")
  tab.press("escape")
  tab.click("Outline")
  expect summary(saved_book(tab)) == "Rope +eye; Splicing <eye" and flagged(tab) == []
}

test "whatever a rename does, the field shows the idea's name, and the keys keep their place" {
  (typed, names) = each(
    ("husk", "husk rye"),
    ("BRAN", "BRAN rye"),
    (" bran ", "bran rye"),
    (" ", "bran rye"),
    ("RYE", "rye"),
  )
  key = each("enter", "tab")
  tab = open_outline(["A", "Introduces: bran, rye"])
  tab.click("Ideas")
  tab.type("Rename bran", typed)
  tab.press(key)
  expect tab.is_focused(
    css(if key == "tab" { "tr:first-child .link" } else { "tr:first-child .name" })
  )
  expect tab.count(css(".name")) == names.words().list().size
  for name in names.words() { expect tab.value("Rename {name}") == name }
}

test "a half-typed name isn't given to the idea that another tab puts in its row" {
  (first, second) = (open_outline(["A", "Introduces: bran, rye"]), open_tab("/"))
  first.click("Ideas")
  first.type("Rename bran", "husk")
  choose(second, "1 A")
  second.click("Remove: bran")
  first.press("enter")
  expect second.texts(css(".section .idea")) == ["rye"]
}

test "any apostrophe finds any other, in the suggestions and in the index" {
  tab = open_outline(["A", "Introduces: cats, cat's paw, cat’s eye, cat‘s cradle"])
  typed = "CAT{each("'", "’", "‘")}s"
  choose_by_key(tab, 1)
  tab.type("Relies on", typed)
  expect tab.texts(role(:option)) == ["cat's paw", "cat’s eye", "cat‘s cradle"]
  tab.type("Relies on", "")
  tab.click("Ideas")
  tab.type("Find an idea", typed)
  tab.press("enter")
  expect tab.count(css(".name")) == 3 and not tab.is_visible("Rename cats")
}
