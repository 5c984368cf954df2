import test_tabs { BrowserTab, css, open_tab, role, wait }
import ./plain_text { read_book }
import ./reading { introductions }
import ./steps {
  choose, choose_by_key, flagged, introduced, open_outline, press_with, saved_book, splicing,
  summary,
}

with test_tabs

fn open_index() -> BrowserTab {
  tab = open_tab("/")
  tab.click("Ideas")
  tab
}

// Which of the sample's 22 sections a mark is drawn over.
fn marked_position(tab: BrowserTab, kind: Str) -> Int? {
  (line, mark) = (tab.bounding_box(css(".timeline")), tab.bounding_box(css(".timeline .{kind}")))
  ((mark.x + mark.width / 2.0 - line.x) / line.width * 22.0).floor().to_int()
}

test "an idea's row says where it's introduced and used, and leads there" {
  tab = open_index()
  expect tab.count(css(".timeline")) == 15 and tab.texts(css("tbody tr")).last() == "Nowhere 1 1"
  tab.type("Find an idea", "acid")
  tab.press("enter")
  expect tab.texts(css("tbody tr")) == ["2.3.1 The bacteria 2 1"]
  expect marked_position(tab, "introduced") == 8
  expect marked_position(tab, "relied_on") == 9
  expect marked_position(tab, "unexplained") == 16
  tab.click("2.3.1 The bacteria")
  expect tab.value("Section title") == "The bacteria"
}

test "the keys can find out where an idea is used" {
  tab = open_index()
  tab.press_in("2.3.1 The bacteria", "tab")
  wait(1s)
  expect tab.texts(role(:tooltip)) == ["Used in 2.3.2, 4.1 (unexplained)"]
}

test "a blank name is refused, and another idea's name merges the two" {
  tab = open_index()
  tab.type("Rename crumb", " ")
  tab.press("enter")
  expect tab.value("Rename crumb") == "crumb" and tab.is_disabled("Undo")
  tab.type("Rename crumb", "Gluten")
  tab.click("Outline")
  expect flagged(tab) == ["baker’s percentage", "acidity"]
  expect tab.texts(css("#section-21 .idea")) == ["starter", "gluten"]
}

test "Escape doesn't cancel a rename" {
  tab = open_outline([splicing])
  tab.click("Ideas")
  tab.type("Rename bight", "eye")
  tab.press("escape")
  tab.click("Outline")
  expect summary(saved_book(tab)) == "Rope +eye; Splicing <eye" and flagged(tab) == []
}

test "a click straight after renaming an idea leads to its section" {
  tab = open_index()
  tab.type("Rename acidity", "sourness")
  tab.click("2.3.1 The bacteria")
  expect introduced(tab) == ["sourness"]
}

test "whatever a rename does, the field shows the idea's name, and the keys keep their place" {
  (typed, names) = each(
    ("husk", "husk rye"),
    ("BRAN", "BRAN rye"),
    (" bran ", "bran rye"),
    (" ", "bran rye"),
    ("RYE", "rye"),
  )
  key = each("enter", "tab")
  tab = open_outline(["A", "Introduces: bran, rye"])
  tab.click("Ideas")
  tab.type("Rename bran", typed)
  tab.press(key)
  expect tab.is_focused(
    css(if key == "tab" { "tr:first-child .link" } else { "tr:first-child .name" })
  )
  expect tab.count(css(".name")) == names.words().list().size
  for name in names.words() { expect tab.value("Rename {name}") == name }
}

test "a half-typed name isn't given to the idea that another tab puts in its row" {
  (first, second) = (open_outline(["A", "Introduces: bran, rye"]), open_tab("/"))
  first.click("Ideas")
  first.type("Rename bran", "husk")
  choose(second, "1 A")
  second.click("Remove: bran")
  first.press("enter")
  expect second.texts(css(".section .idea")) == ["rye"]
}

test "any apostrophe finds any other, in the suggestions and in the index" {
  tab = open_outline(["A", "Introduces: cats, cat's paw, cat’s eye, cat‘s cradle"])
  typed = "CAT{each("'", "’", "‘")}s"
  choose_by_key(tab, 1)
  tab.type("Relies on", typed)
  expect tab.texts(role(:option)) == ["cat's paw", "cat’s eye", "cat‘s cradle"]
  tab.type("Relies on", "")
  tab.click("Ideas")
  tab.type("Find an idea", typed)
  tab.press("enter")
  expect tab.count(css(".name")) == 3 and not tab.is_visible("Rename cats")
}

fn open_ropes() -> BrowserTab {
  tab = open_outline([
    "Rope",
    "Introduces: line, rope",
    "Loops",
    "Introduces: bight",
    "Care",
    "Introduces: coil",
  ])
  tab.click("Ideas")
  tab
}

// Unlike `type`, this goes wherever the cursor is, and replaces only what's selected.
fn type_and_enter(tab: BrowserTab, text: Str) {
  for letter in text.chars { tab.press("{letter}") }
  tab.press("enter")
}

test "a name that's pressed is the one that's renamed, though the press merges two others" {
  tab = open_ropes()
  tab.type("Rename line", "rope")
  press_with(tab, each(:mouse, :finger), "Rename bight")
  tab.press("ctrl+a")
  type_and_enter(tab, "loop")
  expect summary(saved_book(tab)) == "Rope +rope; Loops +loop; Care +coil"
}

test "a name that's double-clicked is the one that's renamed, though the first click sorts the rows" {
  tab = open_ropes()
  tab.click(role(:button, "Idea"))
  tab.type("Rename bight", "turn")
  tab.double_click("Rename line")
  type_and_enter(tab, "cord")
  expect summary(saved_book(tab)) == "Rope +cord +rope; Loops +turn; Care +coil"
}

const four_ideas = """
  Rope
    Introduces: line
  Loops
    Introduces: bight
    Relies on: line
  Care
    Introduces: rope
    Relies on: line, bight
  Storage
    Introduces: coil
    Relies on: rope
  """

type Known = line | bight | rope | coil
type NewName = line | bight | rope | coil | anchor | turn

table Order | header: Str {
  unsorted  | ""
  by_name   | "Idea"
  by_source | "Introduced in"
  by_uses   | "Uses"
}

type Press = click | tap | double_click | click_link | tap_link

test "whatever a rename does to the rows, the name or link that was pressed is the one that's got" (
  order: Order,
  edited: Known,
  new_name: NewName,
  pressed: Known,
  press: Press,
) {
  var expected = read_book(four_ideas)
  source = introductions(expected.sections, pressed.name)[0]
  link = "{source + 1} {expected.sections[source].title}"
  tab = open_outline([four_ideas])
  tab.click("Ideas")
  if order != :unsorted { tab.click(role(:button, order.header)) }
  tab.type("Rename {edited.name}", new_name.name)
  match press {
    :click => tab.click("Rename {pressed.name}")
    :tap => tab.tap("Rename {pressed.name}")
    :double_click => tab.double_click("Rename {pressed.name}")
    :click_link => tab.click(link)
    :tap_link => tab.tap(link)
  }

  is_link = press is :click_link | :tap_link
  if is_link or pressed != edited { expected.rename_idea(edited.name, new_name.name) }
  if is_link {
    expect tab.texts(css(".selected .title")) == [link]
  } else {
    if press != :double_click { tab.press("ctrl+a") }
    type_and_enter(tab, "z")
    expected.rename_idea(pressed.name, "z")
  }

  expect saved_book(tab) == expected
}

test "a name that's pressed is followed to another page, if a merge sends it there" {
  others = List.filled_by(30, at => "idea {at}").join(", ")
  tab = open_outline([
    "A",
    "Introduces: line, rope, {others}",
    "B",
    "Relies on: {others}",
    "C",
    "Relies on: line",
    "D",
    "Relies on: rope",
  ])
  tab.click("Ideas")
  tab.click(role(:button, "Uses"))
  tab.type("Rename line", "rope")
  tab.click("Rename rope")
  tab.press("ctrl+a")
  type_and_enter(tab, "cord")
  expect saved_book(tab).sections[2].relies_on == ["cord"]
}
