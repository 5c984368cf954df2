import test_tabs { css, open_tab, role }
import ./steps {
  add_idea, as_saved, choose, choose_by_key, flagged, introduced, open_outline, save_in_another_tab,
  saved_book, splicing, summary, titles,
}

with test_tabs

test "an idea that's left half entered stays with its own section" {
  tab = open_tab("/")
  choose(tab, "1.1 Flour")
  tab.type("Introduces", "bran")
  choose(tab, "2.1 Wild yeast")
  expect tab.texts(css("#section-2 .introduced")) == ["protein", "starch", "bran"]
  expect introduced(tab) == ["fermentation"]
}

test "an idea that's half entered doesn't go into a book that another tab opens" {
  tab = open_outline(["Flour"])
  choose(tab, "1 Flour")
  tab.type("Introduces", "bran")
  save_in_another_tab(tab, as_saved(["Rope"]))
  tab.focus("Book title")
  expect tab.texts(css(".section")) == ["1 Rope"]
}

test "whatever another tab saves, a half-entered idea goes to its own section or to none" {
  (saved, rows) = each(
    (`{"id":1,"title":"Flour"},{"id":2,"title":"Salt"}`, "1 Flour bran; 2 Salt"),
    (`{"id":2,"title":"Water"},{"id":1,"title":"Flour"}`, "1 Water; 2 Flour bran"),
    (`{"id":2,"title":"Water"}`, "1 Water"),
    (`{"id":2,"title":"Rope"},{"id":1,"title":"Loops"}`, "1 Rope; 2 Loops"),
  )
  tab = open_outline(["Flour", "Water"])
  choose_by_key(tab, 1)
  tab.type(each("Introduces", "Relies on"), "bran")
  save_in_another_tab(tab, `{"sections":[` + saved + "]}")
  tab.focus("Book title")
  expect tab.texts(css(".section")).join("; ").replace(" (unexplained)", "") == rows
}

test "an optional chapter stops explaining things for the rest of the book" {
  tab = open_tab("/")
  choose(tab, "4 Baking")
  tab.click("Optional reading")
  expect flagged(tab) == ["baker’s percentage", "acidity", "crumb", "oven spring"]
  choose(tab, "4.3 Scoring")
  expect tab.is_visible("It’s optional in any case, as part of 4.")
}

test "sections are added, named and deleted" {
  tab = open_tab("/")
  tab.click("Fold all")
  choose(tab, "1 What bread is made of")
  tab.click("Add inside")
  expect tab.is_focused("Section title")
  tab.type("Section title", "Time")
  tab.click("Add after")
  expect titles(tab)[4..7] == ["1.4 Time", "1.5 Untitled", "2 The starter"]
  tab.click("Close")
  expect tab.is_focused(css(".title", text: "1.5 Untitled"))
  choose(tab, "1 What bread is made of")
  tab.click("Delete, with 5 inside")
  tab.click("Add a chapter")
  expect titles(tab)
    == ["1 The starter", "2 Making the dough", "3 Baking", "4 When it goes wrong", "5 Untitled"]
}

test "Escape closes the suggestions first, and then the editor" {
  tab = open_tab("/")
  choose(tab, "1.1 Flour")
  add_idea(tab, "Relies on", "bran")
  tab.press("down")
  expect tab.count(role(:option)) == 15
  tab.press("escape")
  expect tab.is_visible(css(".editor"))
  tab.press("escape")
  expect not tab.is_visible(css(".editor"))
}

test "the first Escape leaves a half-typed name in its field, and the second drops it" {
  tab = open_outline([splicing])
  choose(tab, "1 Rope")
  tab.type("Introduces", "ey")
  expect tab.texts(role(:option)) == ["eye"]
  tab.press("escape")
  expect tab.count(role(:option)) == 0 and tab.value("Introduces") == "ey"
  tab.press("escape")
  expect not tab.is_visible(css(".editor"))
  expect summary(saved_book(tab)) == "Rope +bight; Splicing <eye"
}
