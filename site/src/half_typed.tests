import test_tabs { BrowserTab, css, open_tab, role, wait }
import ./plain_text { read_book }
import ./problems { remedy_for }
import ./readers { met_anew }
import ./reading { Use, introductions, unexplained }
import ./steps {
  as_saved, choose, choose_by_key, flagged, introduced, open_outline, save_in_another_tab,
  saved_book, summary,
}

with test_tabs

type Pointer = mouse | finger

fn press_with(tab: BrowserTab, pointer: Pointer, target: Str) {
  if pointer == :mouse { tab.click(target) } else { tab.tap(target) }
}

// Buttons and links.
const rescue = """
  Rescue
    Relies on: bowline
  First aid
    Relies on: casualty
  Bights
    Introduces: bight
  The bowline
    Introduces: bowline
    Relies on: bight
  """

test "a button's move isn't made if the name that was being typed makes it unsafe" {
  tab = open_outline([rescue])
  choose(tab, "1 Rescue")
  tab.type("Introduces", "casualty")
  press_with(tab, each(:mouse, :finger), "Put “Rescue” after “The bowline”")
  expect summary(saved_book(tab))
    == "Rescue +casualty <bowline; First aid <casualty; Bights +bight; The bowline +bowline <bight"
  expect flagged(tab) == ["bowline"]
  expect tab.is_visible(
    "Nothing moved, since that’s no longer safe. “First aid” would use casualty unexplained."
  )
}

test "a button's move is made if the name that was being typed leaves it safe" {
  tab = open_outline([rescue])
  choose(tab, "1 Rescue")
  tab.type("Introduces", "sling")
  press_with(tab, each(:mouse, :finger), "Put “Rescue” after “The bowline”")
  expect summary(saved_book(tab))
    == "First aid <casualty; Bights +bight; The bowline +bowline <bight; Rescue +sling <bowline"
}

test "a button keeps to its own problem when the name that was being typed mends one" {
  (idea, introduced) = each(("sling", "+sling"), ("harness", "+sling +harness"))
  tab = open_outline(["Rescue", "Relies on: sling, harness"])
  choose(tab, "1 Rescue")
  tab.type("Introduces", "sling")
  press_with(tab, each(:mouse, :finger), "Introduce {idea} in 1")
  expect summary(saved_book(tab)) == "Rescue {introduced} <sling <harness"
}

test "a double click enters the name and presses the button once, as two steps to undo" {
  tab = open_outline(["Rescue", "Relies on: sling, harness"])
  choose(tab, "1 Rescue")
  tab.type("Introduces", "belay")
  tab.double_click("Introduce sling in 1")
  expect introduced(tab) == ["belay", "sling"] and flagged(tab) == ["harness"]
  tab.click("Undo")
  expect introduced(tab) == ["belay"]
  tab.click("Undo")
  expect introduced(tab) == []
}

// Rescue has a problem for each kind of button, and two of them lead to other sections.
const tangle = """
  History (optional)
    Introduces: lay
  Rescue
    Relies on: sling, bowline, lay, hitch
  First aid
    Relies on: casualty
  The bowline
    Introduces: bowline
    Relies on: bight
  Hitches
    Introduces: hitch
  """

type Typed = sling | bowline | lay | hitch | casualty | bight | rope
type Field = introduces | relies_on | first_chip
type Control = link | remedy | reorder
type RowNumber = Int where 0 <= it < 4

test "a problem's button or link acts on what it showed, whatever was being typed" (
  typed: Typed,
  field: Field,
  row: RowNumber,
  control: Control,
) {
  before = read_book(tangle)
  var expected = copy before
  uses = before.sections[1].relies_on
  match field {
    :introduces => expected.set_introduces(1, [typed.name])
    :relies_on => expected.set_relies_on(1, uses + [typed.name])
    :first_chip => expected.set_relies_on(1, [typed.name] + uses[1..])
  }

  use = Use { at: 1, idea: uses[row] }
  remains = unexplained(expected.sections).has(use)
  tab = open_outline([tangle])
  choose_by_key(tab, 2)
  if field == :first_chip { tab.click(css(".chip [role=button]", text: "sling")) }
  tab.type(if field == :introduces { "Introduces" } else { "Relies on" }, typed.name)
  target = css(
    ".problems li:nth-child({row + 1}) .{control.name}{if control == :link { ":last-of-type" } else { "" }}"
  )
  shown = tab.texts(target).first() else return
  tab.click(target)
  match control {
    :link => expect tab.texts(css(".selected .title")).map(title => title.replace(" optional", ""))
      == [shown]
    :reorder => expect tab.texts(css("dialog b")) == if remains { [use.idea] } else { [] }
    :remedy => if remains {
      match remedy_for(before.sections, use) {
        :introduce_here => expected.set_introduces(1, expected.sections[1].introduces + [use.idea])
        :make_required(head) => expected.mark_optional(head, false)
        :move(landing) => {
          is_safe =
            met_anew(expected.sections, landing.move.applied_to(expected.sections)).is_empty()
          expect tab.has_text(css(".toast"), "Nothing moved") == not is_safe
          if is_safe { expected.make_move(landing.move) }
        }
      }
    }
  }

  expect saved_book(tab) == expected
}

test "a button does nothing if another tab changes the book while it's held down" {
  tab = open_outline(["Rescue", "Relies on: sling, harness"])
  tab.hover("Introduce sling in 1")
  tab.pointer_down()
  save_in_another_tab(tab, as_saved(["Rescue", "Relies on: swing, harness"]))
  tab.pointer_up()
  expect summary(saved_book(tab)) == "Rescue <swing <harness"
}

test "a button does nothing if entering the name finds that another tab has changed the book" {
  tab = open_outline([rescue])
  choose_by_key(tab, 1)
  tab.type("Introduces", "sling")
  changed = rescue.replace("The bowline", "Hitches")
  save_in_another_tab(tab, as_saved([changed]), is_heard: false)
  tab.click("Put “Rescue” after “The bowline”")
  expect saved_book(tab) == read_book(changed)
    and tab.has_text(css(".toast"), "changed in another tab")
}

// Chips.
test "a chip that's pressed while a name is half typed is the one that's removed or corrected" {
  tab = open_outline(["A", "Introduces: one, two, three", "B", "Introduces: other"])
  choose_by_key(tab, 1)
  is_correction = each(false, true)
  if is_correction { tab.click(role(:button, "one")) }
  tab.type("Introduces", "new")
  if each(false, true) {
    tab.click("Remove: two")
  } else {
    tab.click(role(:button, "two"))
    expect tab.value("Introduces") == "two"
    tab.type("Introduces", "")
    tab.press("enter")
  }

  expect introduced(tab).join(" ") == if is_correction { "new three" } else { "one three new" }
}

// The outline's rows.
test "a drag counts the idea that was being typed when it began" {
  tab = open_outline(["A", "Introduces: x", "B"])
  choose(tab, "2 B")
  tab.type("Relies on", "x")
  tab.point_at("Move B", 12.0, 12.0)
  tab.pointer_down()
  tab.point_at(css("#section-1"), 12.0, 2.0)
  expect tab.texts(css(".verdict strong")) == ["Not safe at the start of the book"]
  tab.pointer_up()
  expect tab.is_visible("“B” is now at the start of the book. 1 problem added.")
}

type Grasp = mouse | resting_finger | click | tap | key

test "however a section is picked up, its places are judged with what has been typed" {
  set_time_limit(120s)
  (grasp, target) = each(
    (Grasp.mouse, "Move B"),
    (Grasp.mouse, "2 B"),
    (Grasp.resting_finger, "Move B"),
    (Grasp.resting_finger, "2 B"),
    (Grasp.click, "Move B"),
    (Grasp.tap, "Move B"),
    (Grasp.key, "Move B"),
    (Grasp.key, "Show places"),
  )
  tab = open_outline(["A", "Introduces: x", "B"])
  choose(tab, "2 B")
  tab.type("Relies on", "x")
  match grasp {
    :mouse => {
      tab.point_at(target, 12.0, 12.0)
      tab.pointer_down()
      tab.point_at(target, 12.0, 0.0)
    }
    :resting_finger => {
      tab.finger_down(target, 12.0, 12.0)
      wait(1s)
      tab.finger_move(target, 12.0, -12.0)
    }
    :click => tab.click(target)
    :tap => tab.tap(target)
    :key => tab.press_in(target, "enter")
  }

  expect tab.is_visible("Not safe: at the start of the book") and tab.is_visible("Safe: after “A”")
}

test "scrolling the outline with a finger doesn't enter half a name" {
  tab = open_tab("/")
  choose(tab, "1.1 Flour")
  tab.type("Introduces", "bra")
  tab.finger_down(css("#section-12"), 150.0, 18.0)
  tab.finger_move(css("#section-12"), 150.0, -150.0)
  tab.finger_up()
  expect tab.value("Introduces") == "bra"
}

test "a click reaches its row, though the idea that it enters pushes that row down" {
  tab = open_tab("/")
  choose(tab, "1.1 Flour")
  tab.type("Introduces", "the germ of the wheat and its bran")
  tab.hover("1.2 Water and salt")
  tab.pointer_down()
  wait(100ms)
  tab.pointer_up()
  expect tab.value("Section title") == "Water and salt"
  expect tab.count(css("#section-2 .introduced")) == 3
}

// The names and links in Ideas.
test "a click straight after renaming an idea leads to its section" {
  tab = open_tab("/")
  tab.click("Ideas")
  tab.type("Rename acidity", "sourness")
  tab.click("2.3.1 The bacteria")
  expect introduced(tab) == ["sourness"]
}

fn open_ropes() -> BrowserTab {
  tab = open_outline([
    "Rope",
    "Introduces: line, rope",
    "Loops",
    "Introduces: bight",
    "Care",
    "Introduces: coil",
  ])
  tab.click("Ideas")
  tab
}

// Unlike `type`, this goes wherever the cursor is, and replaces only what's selected.
fn type_and_enter(tab: BrowserTab, text: Str) {
  for letter in text.chars { tab.press("{letter}") }
  tab.press("enter")
}

test "a name that's pressed is the one that's renamed, though the press merges two others" {
  tab = open_ropes()
  tab.type("Rename line", "rope")
  press_with(tab, each(:mouse, :finger), "Rename bight")
  tab.press("ctrl+a")
  type_and_enter(tab, "loop")
  expect summary(saved_book(tab)) == "Rope +rope; Loops +loop; Care +coil"
}

test "a name that's double-clicked is the one that's renamed, though the first click sorts the rows" {
  tab = open_ropes()
  tab.click(role(:button, "Idea"))
  tab.type("Rename bight", "turn")
  tab.double_click("Rename line")
  type_and_enter(tab, "cord")
  expect summary(saved_book(tab)) == "Rope +cord +rope; Loops +turn; Care +coil"
}

const four_ideas = """
  Rope
    Introduces: line
  Loops
    Introduces: bight
    Relies on: line
  Care
    Introduces: rope
    Relies on: line, bight
  Storage
    Introduces: coil
    Relies on: rope
  """

type Known = line | bight | rope | coil
type NewName = line | bight | rope | coil | anchor | turn

table Order | header: Str {
  unsorted  | ""
  by_name   | "Idea"
  by_source | "Introduced in"
  by_uses   | "Uses"
}

type Press = click | tap | double_click | click_link | tap_link

test "whatever a rename does to the rows, the name or link that was pressed is the one that's got" (
  order: Order,
  edited: Known,
  new_name: NewName,
  pressed: Known,
  press: Press,
) {
  var expected = read_book(four_ideas)
  source = introductions(expected.sections, pressed.name)[0]
  link = "{source + 1} {expected.sections[source].title}"
  tab = open_outline([four_ideas])
  tab.click("Ideas")
  if order != :unsorted { tab.click(role(:button, order.header)) }
  tab.type("Rename {edited.name}", new_name.name)
  match press {
    :click => tab.click("Rename {pressed.name}")
    :tap => tab.tap("Rename {pressed.name}")
    :double_click => tab.double_click("Rename {pressed.name}")
    :click_link => tab.click(link)
    :tap_link => tab.tap(link)
  }

  is_link = press is :click_link | :tap_link
  if is_link or pressed != edited { expected.rename_idea(edited.name, new_name.name) }
  if is_link {
    expect tab.texts(css(".selected .title")) == [link]
  } else {
    if press != :double_click { tab.press("ctrl+a") }
    type_and_enter(tab, "z")
    expected.rename_idea(pressed.name, "z")
  }

  expect saved_book(tab) == expected
}

test "a name that's pressed is followed to another page, if a merge sends it there" {
  others = List.filled_by(30, at => "idea {at}").join(", ")
  tab = open_outline([
    "A",
    "Introduces: line, rope, {others}",
    "B",
    "Relies on: {others}",
    "C",
    "Relies on: line",
    "D",
    "Relies on: rope",
  ])
  tab.click("Ideas")
  tab.click(role(:button, "Uses"))
  tab.type("Rename line", "rope")
  tab.click("Rename rope")
  tab.press("ctrl+a")
  type_and_enter(tab, "cord")
  expect saved_book(tab).sections[2].relies_on == ["cord"]
}
