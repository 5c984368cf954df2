import test_tabs { css, open_tab }
import ./steps { open_outline }

with test_tabs

test "each section shows its number, what it relies on and what it introduces" {
  tab = open_tab("/")
  expect tab.texts(css(".section"))[..4] == [
    "1 What bread is made of",
    "1.1 Flour protein starch",
    "1.2 Water and salt baker’s percentage (unexplained) hydration",
    "1.3 How dough holds together protein hydration gluten",
  ]
  expect tab.texts(css("#section-4 .introduced")) == ["gluten"]
  expect tab.texts(css(".optional .section-number")) == ["2.3", "2.3.1", "2.3.2"]
}

test "folded chapters show only what they need from outside" {
  tab = open_tab("/")
  tab.click("Fold all")
  expect tab.texts(css(".section")) == [
    "1 What bread is made of Needs baker’s percentage (unexplained)",
    "2 The starter Needs starch hydration",
    "3 Making the dough Needs gluten starter fermentation",
    "4 Baking Needs bulk rise acidity (unexplained) surface tension",
    "5 When it goes wrong Needs starter crumb (unexplained) surface tension oven spring",
  ]
  tab.click("Unfold The starter")
  tab.click("Fold Under the microscope")
  expect tab.texts(css(".optional .needs")) == ["Needs fermentation starch"]
  tab.click("Fold all")
  tab.click("Unfold all")
  expect tab.count(css(".section")) == 22
}

test "a fold doesn't hide a problem in a chapter's optional reading" {
  tab = open_outline(["A", " B", "Introduces: x", "C", " D (optional)", "Relies on: x, y"])
  tab.click("Fold all")
  expect tab.texts(css(".section"))
    == ["1 A Needs nothing from outside", "2 C Needs x y (unexplained)"]
}
