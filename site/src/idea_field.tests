import test_tabs { BrowserTab, css, role }
import ./steps { as_saved, choose_by_key, introduced, open_outline, save_in_another_tab }

with test_tabs

fn open_field() -> BrowserTab {
  tab = open_outline(["A", "Introduces: one, two, three", "B", "Introduces: other"])
  choose_by_key(tab, 1)
  tab.focus("Introduces")
  tab
}

test "a chip stays in the book until its correction is entered, and keeps its place" {
  tab = open_field()
  tab.click(role(:button, "two"))
  expect tab.value("Introduces") == "two" and tab.count(css(".chip")) == 2
  (typed, key, after) = each(
    ("2", "enter", "one 2 three"),
    ("2", "tab", "one 2 three"),
    ("2", "escape", "one two three"),
    ("oth", "down enter", "one other three"),
    ("", "enter", "one three"),
    ("", "backspace", "one three"),
  )
  tab.type("Introduces", typed)
  expect introduced(tab) == ["one", "two", "three"]
  for pressed in key.words() { tab.press(pressed) }
  expect introduced(tab).join(" ") == after and tab.value("Introduces") == ""
}

test "the keys reach each chip, to correct it or remove it" {
  tab = open_field()
  (keys, after, typed) = each(
    ("backspace", "one two three", "three"),
    ("left left backspace", "one two three", "two"),
    ("left left delete", "one three", ""),
    ("left home left enter", "two three", ""),
    ("left left right space", "one two", ""),
    ("left right", "one two three", ""),
    ("left home end", "one two three", ""),
  )
  for key in keys.words() { tab.press(key) }
  expect introduced(tab).join(" ") == after
    and tab.value("Introduces") == typed
    and tab.is_focused("Introduces")
}

test "a Backspace that's held down stops at the start of the field" {
  tab = open_field()
  tab.type("Introduces", "x")
  tab.key_down("backspace")
  tab.key_repeat("backspace")
  tab.key_up("backspace")
  expect tab.value("Introduces") == "" and tab.count(css(".chip")) == 3
}

test "a chip that's pressed while a name is half typed is the one that's removed or corrected" {
  tab = open_field()
  is_correction = each(false, true)
  if is_correction { tab.click(role(:button, "one")) }
  tab.type("Introduces", "new")
  if each(false, true) {
    tab.click("Remove: two")
  } else {
    tab.click(role(:button, "two"))
    expect tab.value("Introduces") == "two"
    tab.type("Introduces", "")
    tab.press("enter")
  }

  expect introduced(tab).join(" ") == if is_correction { "new three" } else { "one three new" }
}

test "a pasted list is entered with what's around the cursor, and a single name waits" {
  tab = open_field()
  tab.paste("Introduces", "ab")
  expect introduced(tab) == ["one", "two", "three"] and tab.value("Introduces") == "ab"
  tab.paste("Introduces", "c\td")
  expect introduced(tab) == ["one", "two", "three", "abc", "d"] and tab.value("Introduces") == ""
}

test "a comma in the middle of a name enters what's before it, and the cursor stays" {
  tab = open_field()
  tab.type("Introduces", "ab")
  for key in ["left", ",", "c"] { tab.press(key) }
  expect introduced(tab) == ["one", "two", "three", "a"] and tab.value("Introduces") == "cb"
}

test "a screen reader is told what became of a chip" {
  tab = open_field()
  tab.type("Introduces", "four,")
  expect tab.has_text(css(".idea-field [role=status]"), "Added: four")
  tab.click("Remove: one")
  expect tab.has_text(css(".idea-field [role=status]"), "Removed: one")
  tab.press("backspace")
  expect tab.has_text(css(".idea-field [role=status]"), "Editing: four")
}

test "a name with a comma stays whole when it's picked, or its chip is left as it was" {
  tab = open_field()
  tab.click("Ideas")
  tab.type("Rename other", "f(x, y)")
  tab.click("Outline")
  tab.type("Introduces", "f(")
  tab.click(role(:option, "f(x, y)"))
  tab.click(role(:button, "f(x, y)"))
  tab.press(each("enter", "tab"))
  expect introduced(tab) == ["one", "two", "three", "f(x, y)"]
}

test "a correction is dropped if another tab takes its idea away" {
  tab = open_field()
  tab.click(role(:button, "two"))
  save_in_another_tab(tab, as_saved(["A", "Introduces: one"]))
  tab.focus("Section title")
  expect introduced(tab) == ["one"] and tab.value("Introduces") == ""
}
