import test_tabs { css, open_tab, role }
import ./steps { add_idea, flagged, choose, titles }

with test_tabs

test "introducing an idea in time clears its flag, however it's typed" {
  tab = open_tab("/")
  choose(tab, "1.1 Flour")
  add_idea(tab, "Introduces", " CRUMB ")
  expect tab.texts(css(".selected .introduced")) == ["protein", "starch", "crumb"]
  expect flagged(tab) == ["baker’s percentage", "acidity"]
  tab.click("Remove: protein")
  expect flagged(tab) == ["baker’s percentage", "protein", "acidity"]
}

test "the book's ideas are suggested" {
  tab = open_tab("/")
  choose(tab, "1.1 Flour")
  tab.type("Relies on", "STAR")
  expect tab.texts(role(:option)) == ["starch", "starter"]
  tab.click(role(:option, "starter"))
  expect flagged(tab)[0] == "starter" and tab.texts(css(".editor .unexplained")) == ["starter"]
}

test "an idea that's left half entered stays with its own section" {
  tab = open_tab("/")
  choose(tab, "1.1 Flour")
  tab.type("Introduces", "bran")
  choose(tab, "2.1 Wild yeast")
  expect tab.texts(css("#section-2 .introduced")) == ["protein", "starch", "bran"]
  expect tab.texts(css(".selected .introduced")) == ["fermentation"]
}

test "an optional chapter stops explaining things for the rest of the book" {
  tab = open_tab("/")
  choose(tab, "4 Baking")
  tab.click("Optional reading")
  expect flagged(tab) == ["baker’s percentage", "acidity", "crumb", "oven spring"]
  choose(tab, "4.3 Scoring")
  expect tab.is_visible("It’s optional in any case, as part of 4.")
}

test "sections are added, named and deleted" {
  tab = open_tab("/")
  tab.click("Fold all")
  choose(tab, "1 What bread is made of")
  tab.click("Add inside")
  expect tab.is_focused("Section title")
  tab.type("Section title", "Time")
  tab.click("Add after")
  expect titles(tab)[4..7] == ["1.4 Time", "1.5 Untitled", "2 The starter"]
  tab.click("Close")
  expect tab.is_focused(css(".title", text: "1.5 Untitled"))
  choose(tab, "1 What bread is made of")
  tab.click("Delete, with 5 inside")
  tab.click("Add a chapter")
  expect titles(tab)
    == ["1 The starter", "2 Making the dough", "3 Baking", "4 When it goes wrong", "5 Untitled"]
}

test "Escape closes the suggestions first, and then the editor" {
  tab = open_tab("/")
  choose(tab, "1.1 Flour")
  add_idea(tab, "Relies on", "bran")
  tab.press("down")
  expect tab.count(role(:option)) == 15
  tab.press("escape")
  expect tab.is_visible(css(".editor"))
  tab.press("escape")
  expect not tab.is_visible(css(".editor"))
}
