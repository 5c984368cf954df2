import test_tabs { css, open_tab }
import ./steps { open_outline, three_bights }

with test_tabs

test "each chapter has a note of what it needs from outside" {
  tab = open_tab("/")
  tab.click("Contents")
  expect tab.texts(css(".note")) == [
    "This chapter builds on baker’s percentage (not yet explained).",
    "This chapter builds on starch (1.1) and hydration (1.2).",
    "This chapter builds on gluten (1.3), starter (2.2) and fermentation (2.1).",
    "This chapter builds on bulk rise (3.3), acidity (not yet explained) and surface tension (3.4).",
    "This chapter builds on starter (2.2), crumb (not yet explained), surface tension (3.4) and oven spring (4.2).",
  ]
  expect tab.texts(css(".entry"))[7..9]
    == ["2.3 Under the microscope (optional)", "2.3.1 The bacteria"]
  expect tab.is_visible("The book still has 3 unexplained uses.")
}

test "a note cites the first introduction that explains an idea" {
  tab = open_outline([three_bights])
  tab.click("Contents")
  expect tab.texts(css(".note"))[4] == "This chapter builds on bight (3)."
}

test "the contents follow a move, and are copied and printed by themselves" {
  tab = open_tab("/")
  tab.click("Put “Reading a formula” after “Flour”")
  tab.click("Contents")
  tab.click("Copy as Markdown")
  copied = tab.copied() else ""
  expect copied.contains("made of\n> This chapter has no prerequisites.\n")
  expect copied.contains("starch (1.1) and hydration (1.3)")
  tab.set_printing(true)
  expect tab.is_visible("Table of contents") and tab.texts(css("button")).is_empty()
}
