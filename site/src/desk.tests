import test_tabs { css, open_blank_tab, open_tab, role }
import ./steps { choose, open_outline, titles }

with test_tabs

test "the book and its folds outlast a reload" {
  tab = open_tab("/")
  tab.type("Book title", "Bread")
  tab.click("Fold all")
  tab.reload()
  expect tab.value("Book title") == "Bread" and titles(tab).size == 5
}

test "a deletion is one step to undo, and so is a spell of typing in one field" {
  tab = open_tab("/")
  choose(tab, "1 What bread is made of")
  tab.type("Book title", "Bread")
  tab.type("Section title", "Basics")
  tab.click("Delete, with 3 inside")
  tab.press("ctrl+z")
  expect titles(tab)[..2] == ["1 Basics", "1.1 Flour"]
  tab.click("Undo")
  expect titles(tab)[0] == "1 What bread is made of" and tab.value("Book title") == "Bread"
  tab.click("Undo")
  expect tab.is_disabled("Undo")
  tab.click("Redo")
  tab.press("ctrl+shift+z")
  expect titles(tab)[0] == "1 Basics"
}

test "undoing one title leaves another, whose section was closed by Escape" {
  tab = open_outline(["A", "B"])
  choose(tab, "1 A")
  tab.type("Section title", "One")
  tab.press("escape")
  choose(tab, "2 B")
  tab.type("Section title", "Two")
  tab.click("Undo")
  expect titles(tab) == ["1 One", "2 B"]
}

test "two tabs keep each other's work, and neither can undo the other's" {
  (first, second) = (open_tab("/"), open_tab("/"))
  choose(first, "2.1 Wild yeast")
  first.type("Section title", "Yeast")
  choose(second, "1 What bread is made of")
  second.click("Delete, with 3 inside")
  expect first.is_disabled("Undo")
  first.type("Section title", "Yeasts")
  expect titles(second)[..2] == ["1 The starter", "1.1 Yeasts"]
}

test "a tab that missed another's save doesn't write over it" {
  tab = open_tab("/")
  choose(tab, "1.1 Flour")
  tab.store(:local, "book", `{"sections":[{"id":1,"title":"Newer"}]}`, is_heard: false)
  tab.click("Add after")
  expect titles(tab) == ["1 Newer"] and tab.has_text(css(".toast"), "changed in another tab")
}

test "a damaged save is reported" {
  tab = open_blank_tab()
  tab.store(:local, "book", `{"sections":[{"id":1,"title":"Too deep","depth":3}]}`)
  tab.visit("/")
  expect tab.has_text(role(:alert), "couldn’t be read") and titles(tab).size == 22
}

test "the author can go on working when the storage is full" {
  tab = open_tab("/")
  tab.set_storage_full(true)
  tab.click("Add a chapter")
  tab.type("Section title", "Recipes")
  expect titles(tab).last() == "6 Recipes"
}
