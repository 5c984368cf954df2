import test_tabs { BrowserTab, css, open_tab, role }
import ./plain_text { read_book }
import ./steps {
  add_idea, as_saved, choose, choose_by_key, flagged, introduced, open_outline, relied_on,
  save_in_another_tab, splicing,
}

with test_tabs

test "introducing an idea in time clears its flag, however it's typed" {
  tab = open_tab("/")
  choose(tab, "1.1 Flour")
  add_idea(tab, "Introduces", " CRUMB ")
  expect introduced(tab) == ["protein", "starch", "crumb"]
  expect flagged(tab) == ["baker’s percentage", "acidity"]
  tab.click("Remove: protein")
  expect flagged(tab) == ["baker’s percentage", "protein", "acidity"]
}

test "the book's ideas are suggested" {
  tab = open_tab("/")
  choose(tab, "1.1 Flour")
  tab.type("Relies on", "STAR")
  expect tab.texts(role(:option)) == ["starch", "starter"]
  tab.click(role(:option, "starter"))
  expect flagged(tab)[0] == "starter" and tab.texts(css(".editor .unexplained")) == ["starter"]
}

test "a straight apostrophe finds the idea that the book spells with a curly one" {
  tab = open_tab("/")
  choose(tab, "1.1 Flour")
  tab.type("Introduces", "baker's")
  expect tab.texts(role(:option)) == ["baker’s percentage"]
  add_idea(tab, "Introduces", "baker's percentage")
  expect introduced(tab) == ["protein", "starch", "baker’s percentage"]
  expect tab.is_visible("2 to mend")
}

fn last_note(tab: BrowserTab) -> Text {
  tab.click("Contents")
  tab.texts(css(".note"))[4]
}

test "Enter introduces the typed name, though it's part of a longer one" {
  tab = open_tab("/")
  choose(tab, "1.1 Flour")
  add_idea(tab, "Introduces", "percentage")
  expect introduced(tab) == ["protein", "starch", "percentage"] and tab.is_visible("3 to mend")
  expect flagged(tab) == ["baker’s percentage", "acidity", "crumb"]
}

test "Enter relies on the typed name, which is flagged though a longer one is explained" {
  tab = open_tab("/")
  choose(tab, "5.2 Flat loaves")
  add_idea(tab, "Relies on", "proof")
  expect tab.is_visible("4 to mend")
  expect last_note(tab)
    == "This chapter builds on starter (2.2), crumb (not yet explained), surface tension (3.4), oven spring (4.2) and proof (not yet explained)."
}

test "a known idea's whole name is that idea, though a longer one is suggested first" {
  tab = open_tab("/")
  choose(tab, "5.1 Dense loaves")
  add_idea(tab, "Introduces", "rise")
  choose(tab, "5.2 Flat loaves")
  add_idea(tab, "Relies on", " RISE ")
  expect relied_on(tab) == ["surface tension", "oven spring", "rise"]
  expect tab.is_visible("3 to mend")
  expect last_note(tab)
    == "This chapter builds on starter (2.2), crumb (not yet explained), surface tension (3.4) and oven spring (4.2)."
}

test "a suggestion is taken by a click, or by Down and Enter, in place of what was typed" {
  tab = open_tab("/")
  choose(tab, "5.2 Flat loaves")
  tab.type("Relies on", "proof")
  if each(true, false) {
    tab.click(role(:option, "cold proof"))
  } else {
    tab.press("down")
    tab.press("enter")
  }

  expect relied_on(tab) == ["surface tension", "oven spring", "cold proof"]
  expect tab.is_visible("3 to mend")
  tab.click("Ideas")
  expect tab.is_visible("Rename cold proof") and not tab.is_visible("Rename proof")
}

test "entering an idea that the section already has changes nothing" {
  tab = open_tab("/")
  choose(tab, "1.1 Flour")
  add_idea(tab, "Introduces", "STARCH")
  expect introduced(tab) == ["protein", "starch"] and tab.value("Introduces") == ""
}

test "Enter in an empty field adds nothing" {
  tab = open_tab("/")
  choose(tab, "5.2 Flat loaves")
  add_idea(tab, "Relies on", "proof,")
  expect relied_on(tab) == ["surface tension", "oven spring", "proof"]
}

test "a chip can be corrected to a part of its name" {
  tab = open_tab("/")
  choose(tab, "5.2 Flat loaves")
  tab.click(role(:button, "surface tension"))
  add_idea(tab, "Relies on", "tension")
  expect relied_on(tab) == ["tension", "oven spring"]
}

test "an inch mark and a semicolon are part of a name that's typed or corrected" {
  tab = open_outline(["Fixings", `Introduces: 2" nail, glue, TL;DR`, "Joints"])
  choose(tab, "2 Joints")
  add_idea(tab, "Relies on", `2" nail, glue`)
  add_idea(tab, "Relies on", "TL;DR")
  expect relied_on(tab) == [`2" nail`, "glue", "TL;DR"] and flagged(tab) == []
  choose(tab, "1 Fixings")
  tab.click(role(:button, "TL;DR"))
  expect tab.value("Introduces") == "TL;DR"
  add_idea(tab, "Introduces", "TL;DR box")
  expect introduced(tab) == [`2" nail`, "glue", "TL;DR box"] and flagged(tab) == ["TL;DR"]
}

fn open_field() -> BrowserTab {
  tab = open_outline(["A", "Introduces: one, two, three", "B", "Introduces: other"])
  choose_by_key(tab, 1)
  tab.focus("Introduces")
  tab
}

test "a chip stays in the book until its correction is entered, and keeps its place" {
  tab = open_field()
  tab.click(role(:button, "two"))
  expect tab.value("Introduces") == "two" and tab.count(css(".chip")) == 2
  (typed, key, after) = each(
    ("2", "enter", "one 2 three"),
    ("2", "tab", "one 2 three"),
    ("2", "escape", "one two three"),
    ("oth", "down enter", "one other three"),
    ("", "enter", "one three"),
    ("", "backspace", "one three"),
  )
  tab.type("Introduces", typed)
  expect introduced(tab) == ["one", "two", "three"]
  for pressed in key.words() { tab.press(pressed) }
  expect introduced(tab).join(" ") == after and tab.value("Introduces") == ""
}

test "the keys reach each chip, to correct it or remove it" {
  tab = open_field()
  (keys, after, typed) = each(
    ("backspace", "one two three", "three"),
    ("left left backspace", "one two three", "two"),
    ("left left delete", "one three", ""),
    ("left home left enter", "two three", ""),
    ("left left right space", "one two", ""),
    ("left right", "one two three", ""),
    ("left home end", "one two three", ""),
  )
  for key in keys.words() { tab.press(key) }
  expect introduced(tab).join(" ") == after
    and tab.value("Introduces") == typed
    and tab.is_focused("Introduces")
}

test "a Backspace that's held down stops at the start of the field" {
  tab = open_field()
  tab.type("Introduces", "x")
  tab.key_down("backspace")
  tab.key_repeat("backspace")
  tab.key_up("backspace")
  expect tab.value("Introduces") == "" and tab.count(css(".chip")) == 3
}

test "a pasted list is entered with what's around the cursor, and a single name waits" {
  tab = open_field()
  tab.paste("Introduces", "ab")
  expect introduced(tab) == ["one", "two", "three"] and tab.value("Introduces") == "ab"
  tab.paste("Introduces", "c\td")
  expect introduced(tab) == ["one", "two", "three", "abc", "d"] and tab.value("Introduces") == ""
}

test "a comma in the middle of a name enters what's before it, and the cursor stays" {
  tab = open_field()
  tab.type("Introduces", "ab")
  for key in ["left", ",", "c"] { tab.press(key) }
  expect introduced(tab) == ["one", "two", "three", "a"] and tab.value("Introduces") == "cb"
}

test "a screen reader is told what became of a chip" {
  tab = open_field()
  tab.type("Introduces", "four,")
  expect tab.has_text(css(".idea-field [role=status]"), "Added: four")
  tab.click("Remove: one")
  expect tab.has_text(css(".idea-field [role=status]"), "Removed: one")
  tab.press("backspace")
  expect tab.has_text(css(".idea-field [role=status]"), "Editing: four")
}

test "a name with a comma stays whole when it's picked, or its chip is left as it was" {
  tab = open_field()
  tab.click("Ideas")
  tab.type("Rename other", "f(x, y)")
  tab.click("Outline")
  tab.type("Introduces", "f(")
  tab.click(role(:option, "f(x, y)"))
  tab.click(role(:button, "f(x, y)"))
  tab.press(each("enter", "tab"))
  expect introduced(tab) == ["one", "two", "three", "f(x, y)"]
}

test "a name with a comma is split when its chip is corrected" {
  tab = open_outline([splicing])
  tab.click("Ideas")
  add_idea(tab, "Rename bight", "f(x, y)")
  tab.click("Outline")
  choose(tab, "1 Rope")
  tab.click(role(:button, "f(x, y)"))
  tab.press("z")
  tab.press("enter")
  expect introduced(tab) == ["f(x", "y)z"]
}

test "a correction is dropped if another tab takes its idea away" {
  tab = open_field()
  tab.click(role(:button, "two"))
  save_in_another_tab(tab, as_saved(["A", "Introduces: one"]))
  tab.focus("Section title")
  expect introduced(tab) == ["one"] and tab.value("Introduces") == ""
}

// The sample is too slow to draw for each generated case.
const small_outline = """
  Dough
    Introduces: starch, starter, gluten, cold proof
  Shaping
    Introduces: surface tension
    Relies on: gluten, bulk rise
  """

// What someone might type in Shaping, and the idea that they'd mean by it.
table Name     | typed: Str        | meant: Str {
  nothing      | ""                | ""
  blank        | " "               | ""
  unknown      | "rye"             | "rye"
  start_of_two | "star"            | "star"
  end_of_one   | "rise"            | "rise"
  inside_many  | "te"              | "te"
  known        | "starter"         | "starter"
  in_capitals  | " STARCH "        | "starch"
  spaced_out   | "cold  proof"     | "cold proof"
  relied_on    | "gluten"          | "gluten"
  introduced   | "Surface tension" | "surface tension"
}

type Gesture = down | up | hover
type Ending = enter | comma | leave | click
data Entry { name: Name, gestures: List<Gesture> where it.size <= 3, ending: Ending }
type Entries = List<Entry> where 1 <= it.size <= 3

// Makes an entry in a field, and returns the idea that was typed or chosen, which may be "".
fn make_entry(tab: BrowserTab, field: Str, entry: Entry) -> Text {
  tab.click(field)
  tab.type(field, entry.name.typed)
  suggestions = tab.texts(role(:option))

  // The arrows go round from the typed name, at 0, through each of the suggestions.
  var stop = 0
  for gesture in entry.gestures {
    match gesture {
      :down | :up => {
        tab.press(gesture.name)
        stop = (stop + if gesture == :down { 1 } else { -1 }).floor_mod(suggestions.size + 1)
      }
      :hover => if suggestions.first() is some(first) { tab.hover(role(:option, first)) }
    }
  }

  reached = suggestions.get(stop - 1)
  highlighted = tab.texts(css("[role=option][aria-selected=true]"))
  expect highlighted.size <= 1 and highlighted.first() == reached
  match entry.ending {
    :click if suggestions.first() is some(first) => {
      tab.click(role(:option, first))
      return first
    }
    :click | :enter => {
      tab.press("enter")
      if reached is some(suggestion) { return suggestion }
    }
    :comma => tab.press(",")
    :leave => tab.focus("Section title")
  }

  entry.name.meant
}

test "a section gains just the ideas that were typed or chosen" (is_use: Bool, entries: Entries) {
  tab = open_outline([small_outline])
  choose_by_key(tab, 2)
  var introduces = introduced(tab), relies_on = relied_on(tab)
  for entry in entries {
    idea = make_entry(tab, if is_use { "Relies on" } else { "Introduces" }, entry)
    edit ideas = if is_use { relies_on } else { introduces }
    if idea != "" and not ideas.has(idea) { ideas.push(idea) }
    expect introduced(tab) == introduces and relied_on(tab) == relies_on
  }
}

// Each of these could mean something to code that reads a list.
const signs = [`"`, ";", "'", "“", "”", "\\", "(", "<", ">", "|", ":", "/", "@", "é", " ", "a"]

type Sign = Int where 0 <= it < 16
type OddName = List<Sign> where 1 <= it.size <= 4
type OddNames = List<OddName> where 1 <= it.size <= 3
type Route = typed | pasted | pasted_cells | pasted_lines | corrected

test "a field gives the ideas that a pasted outline would, whatever is in their names" (
  odd_names: OddNames,
  route: Route,
  is_left: Bool,
) {
  names = odd_names.map(name => name.map(sign => signs[sign]).join(""))
  tab = open_outline(["A", if route == :corrected { "Introduces: rye" } else { "" }])
  choose_by_key(tab, 1)
  if route == :corrected { tab.click(role(:button, "rye")) }
  match route {
    :typed | :corrected => tab.type("Introduces", names.join(","))
    :pasted => tab.paste("Introduces", names.join(","))
    :pasted_cells => tab.paste("Introduces", names.join("\t"))
    :pasted_lines => tab.paste("Introduces", names.join("\r\n"))
  }

  if is_left { tab.focus("Section title") } else { tab.press("enter") }
  expect introduced(tab) == read_book("A\nIntroduces: {names.join(",")}").sections[0].introduces
  expect tab.value("Introduces") == ""
}
