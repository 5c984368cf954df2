import test_tabs { css, open_tab }
import ./plain_text { read_book }
import ./readers { met_anew }
import ./reading { unexplained }
import ./steps {
  add_idea, as_saved, bends_and_hitches, choose, choose_by_key, flagged, introduced, open_outline,
  press_with, save_in_another_tab, saved_book, summary, titles,
}

with test_tabs

test "each problem says why, and its button mends it" {
  tab = open_tab("/")
  expect tab.is_visible("3 unexplained uses")
  expect tab.texts(css(".problems p")) == [
    "1.2 Water and salt relies on baker’s percentage, which isn’t introduced until 3.1 Reading a formula.",
    "4.1 A night in the fridge relies on acidity, but its readers may have skipped 2.3.1 The bacteria, which is optional.",
    "5.1 Dense loaves relies on crumb, which is never introduced.",
  ]
  tab.double_click("Put “Reading a formula” after “Flour”")
  expect flagged(tab) == ["acidity", "crumb"]
  tab.click("Make “Under the microscope” required")
  expect flagged(tab) == ["crumb"] and tab.is_visible("1 unexplained use")
  tab.click("Introduce crumb in 5.1")
  expect tab.is_visible("Nothing is used before it’s explained")
}

test "a problem leads to its section, even in a folded chapter" {
  tab = open_tab("/")
  tab.click("Fold all")
  tab.click("5.1 Dense loaves")
  expect tab.texts(css(".selected .title")) == ["5.1 Dense loaves"]
  expect tab.texts(css(".editor .problems b")) == ["crumb"]
}

test "a button puts a required chapter before the optional one that needs it, and not inside" {
  tab = open_outline([
    "History (optional)", " Old knots", "Relies on: lay", "Rope", "Introduces: lay", " Care",
  ])
  expect tab.texts(css(".remedy")) == ["Put “Rope” at the start of the book"]
  expect tab.count(css(".problems small")) == 0
  tab.click(css(".remedy"))
  expect tab.is_visible("“Rope” is now at the start of the book. 1 problem mended.")
  expect titles(tab) == ["1 Rope", "1.1 Care", "2 History optional", "2.1 Old knots"]
  expect tab.is_visible("Nothing is used before it’s explained")
}

const lay_in_history = """
  Rope
    Coiling
      Relies on: lay
    Fibres
      Introduces: hemp
  History (optional)
    Ropewalks
      Introduces: lay
  """

test "a button doesn't put a use inside the optional branch that explains it" {
  tab = open_outline([lay_in_history, "Relies on: hemp"])
  expect tab.texts(css(".remedy")) == ["Introduce lay in 1.1"]
}

test "a button that takes a section out of optional reading says so, before and after" {
  tab = open_outline([lay_in_history])
  if each(false, true) { choose(tab, "1.1 Coiling") }
  sentence = "This takes it out of “History”, which is optional."
  expect tab.texts(css(".problems small")) == [sentence]
  tab.click("Put “Ropewalks” first inside “Rope”")
  expect tab.is_visible("“Ropewalks” is now first inside “Rope”. 1 problem mended. {sentence}")
}

test "a problem's first button removes no heading" {
  tab = open_outline([
    "Emergencies",
    " Rescue",
    "Relies on: bowline",
    "Loops",
    " The bowline",
    "Introduces: bowline",
  ])
  tab.click("Put “The bowline” first inside “Emergencies”")
  expect titles(tab) == ["1 Emergencies", "1.1 The bowline", "1.2 Rescue", "2 Loops"]
}

test "a late introduction in a circle says so, until one of its ideas has a second introduction" {
  tab = open_outline([bends_and_hitches])
  if each(false, true) { choose(tab, "1 Bends") }
  expect tab.texts(css(".circle")) == [
    "No order can explain all of these: 1 Bends needs hitch from 3 Hitches, which needs loop from 2 Loops, which needs bend from 1 Bends.",
  ]
  expect tab.texts(css(".remedy")) == ["Introduce hitch in 1"]
  tab.click("Add a chapter")
  tab.type("Section title", "Glossary")
  add_idea(tab, "Introduces", "loop")
  tab.click("1 to mend")
  expect tab.count(css(".problems li")) == 1 and tab.count(css(".circle")) == 0
}

const rescue = """
  Rescue
    Relies on: bowline
  First aid
    Relies on: casualty
  Bights
    Introduces: bight
  The bowline
    Introduces: bowline
    Relies on: bight
  """

test "a button's move isn't made if the name that was being typed makes it unsafe" {
  tab = open_outline([rescue])
  choose(tab, "1 Rescue")
  tab.type("Introduces", "casualty")
  press_with(tab, each(:mouse, :finger), "Put “Rescue” after “The bowline”")
  expect summary(saved_book(tab))
    == "Rescue +casualty <bowline; First aid <casualty; Bights +bight; The bowline +bowline <bight"
  expect flagged(tab) == ["bowline"]
  expect tab.is_visible(
    "Nothing moved, since that’s no longer safe. “First aid” would use casualty unexplained."
  )
}

test "a button's move is made if the name that was being typed leaves it safe" {
  tab = open_outline([rescue])
  choose(tab, "1 Rescue")
  tab.type("Introduces", "sling")
  press_with(tab, each(:mouse, :finger), "Put “Rescue” after “The bowline”")
  expect summary(saved_book(tab))
    == "First aid <casualty; Bights +bight; The bowline +bowline <bight; Rescue +sling <bowline"
}

test "a button keeps to its own problem when the name that was being typed mends one" {
  (idea, introduced) = each(("sling", "+sling"), ("harness", "+sling +harness"))
  tab = open_outline(["Rescue", "Relies on: sling, harness"])
  choose(tab, "1 Rescue")
  tab.type("Introduces", "sling")
  press_with(tab, each(:mouse, :finger), "Introduce {idea} in 1")
  expect summary(saved_book(tab)) == "Rescue {introduced} <sling <harness"
}

test "a double click enters the name and presses the button once, as two steps to undo" {
  tab = open_outline(["Rescue", "Relies on: sling, harness"])
  choose(tab, "1 Rescue")
  tab.type("Introduces", "belay")
  tab.double_click("Introduce sling in 1")
  expect introduced(tab) == ["belay", "sling"] and flagged(tab) == ["harness"]
  tab.click("Undo")
  expect introduced(tab) == ["belay"]
  tab.click("Undo")
  expect introduced(tab) == []
}

// Rescue has a problem for each kind of button, and two of them lead to other sections.
const tangle = """
  History (optional)
    Introduces: lay
  Rescue
    Relies on: sling, bowline, lay, hitch
  First aid
    Relies on: casualty
  The bowline
    Introduces: bowline
    Relies on: bight
  Hitches
    Introduces: hitch
  """

type Typed = sling | bowline | lay | hitch | casualty | bight | rope
type Field = introduces | relies_on | first_chip
type Control = link | remedy | reorder
type RowNumber = Int where 0 <= it < 4

test "a problem's button or link acts on what it showed, whatever was being typed" (
  typed: Typed,
  field: Field,
  row: RowNumber,
  control: Control,
) {
  before = read_book(tangle)
  var expected = copy before
  uses = before.sections[1].relies_on
  match field {
    :introduces => expected.set_introduces(1, [typed.name])
    :relies_on => expected.set_relies_on(1, uses + [typed.name])
    :first_chip => expected.set_relies_on(1, [typed.name] + uses[1..])
  }

  use = Use { at: 1, idea: uses[row] }
  remains = unexplained(expected.sections).has(use)
  tab = open_outline([tangle])
  choose_by_key(tab, 2)
  if field == :first_chip { tab.click(css(".chip [role=button]", text: "sling")) }
  tab.type(if field == :introduces { "Introduces" } else { "Relies on" }, typed.name)
  target = css(
    ".problems li:nth-child({row + 1}) .{control.name}{if control == :link { ":last-of-type" } else { "" }}"
  )
  shown = tab.texts(target).first() else return
  tab.click(target)
  match control {
    :link => expect tab.texts(css(".selected .title")).map(title => title.replace(" optional", ""))
      == [shown]
    :reorder => expect tab.texts(css("dialog b")) == if remains { [use.idea] } else { [] }
    :remedy => if remains {
      match remedy_for(before.sections, use) {
        :introduce_here => expected.set_introduces(1, expected.sections[1].introduces + [use.idea])
        :make_required(head) => expected.mark_optional(head, false)
        :move(landing) => {
          is_safe =
            met_anew(expected.sections, landing.move.applied_to(expected.sections)).is_empty()
          expect tab.has_text(css(".toast"), "Nothing moved") == not is_safe
          if is_safe { expected.make_move(landing.move) }
        }
      }
    }
  }

  expect saved_book(tab) == expected
}

test "a button does nothing if another tab changes the book while it's held down" {
  tab = open_outline(["Rescue", "Relies on: sling, harness"])
  tab.hover("Introduce sling in 1")
  tab.pointer_down()
  save_in_another_tab(tab, as_saved(["Rescue", "Relies on: swing, harness"]))
  tab.pointer_up()
  expect summary(saved_book(tab)) == "Rescue <swing <harness"
}

test "a button does nothing if entering the name finds that another tab has changed the book" {
  tab = open_outline([rescue])
  choose_by_key(tab, 1)
  tab.type("Introduces", "sling")
  changed = rescue.replace("The bowline", "Hitches")
  save_in_another_tab(tab, as_saved([changed]), is_heard: false)
  tab.click("Put “Rescue” after “The bowline”")
  expect saved_book(tab) == read_book(changed)
    and tab.has_text(css(".toast"), "changed in another tab")
}
