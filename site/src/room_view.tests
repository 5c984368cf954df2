import test_tabs { css, open_tab }
import ./steps { add_idea, choose, open_outline }

with test_tabs

const in_between = "Some places in between aren’t safe."

test "a section's room runs from what it relies on to what relies on it" {
  tab = open_tab("/")
  choose(tab, "2.2 Raising a starter")
  expect tab.texts(css(".room p")) == [
    "No earlier than it is. Any earlier, and “Raising a starter” would use fermentation unexplained.",
    "Latest: after “Reading a formula”. Any later, and “Mixing” would use starter unexplained.",
  ]
  expect tab.texts(css(".in-room .section-number")) == ["2.2", "2.3", "2.3.1", "2.3.2", "3", "3.1"]
  expect tab.is_visible(in_between)
  tab.click("Fold Making the dough")
  expect tab.texts(css(".in-room .section-number")) == ["2.2", "2.3", "2.3.1", "2.3.2"]
}

test "the room shrinks as a section comes to rely on more" {
  tab = open_tab("/")
  choose(tab, "3.1 Reading a formula")
  expect tab.texts(css(".room p"))
    == ["Earliest: at the start of the book.", "Latest: at the end of the book."]
  add_idea(tab, "Relies on", "gluten")
  expect tab.has_text(css(".room"), "Earliest: after “How dough holds together”.")
  choose(tab, "3.3 The first rise")
  expect tab.texts(css(".in-room .section-number")) == ["3.3"] and not tab.is_visible(in_between)
  tab.click("Show places")
  expect tab.count(css(".place.safe")) == 2 and tab.is_focused("Move The first rise")
}

test "a book's only chapter has nowhere to go" {
  tab = open_outline(["Rope", " Loops"])
  choose(tab, "1 Rope")
  expect tab.texts(css(".room p")) == ["No earlier than it is.", "No later than it is."]
  expect tab.texts(css(".in-room .section-number")) == ["1", "1.1"]
}

test "a section has no room to move if any other place would show its problem to new readers" {
  tab = open_outline([
    "Rope", "History (optional)", " Ropewalks", "Relies on: hemp", "Loops", "Games (optional)",
  ])
  choose(tab, "2.1 Ropewalks")
  expect tab.texts(css(".room p")) == [
    "No earlier than it is. Any earlier, and “Ropewalks” would use hemp unexplained for new readers.",
    "No later than it is. Any later, and “Ropewalks” would use hemp unexplained for new readers.",
  ]
}
