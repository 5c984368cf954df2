import test_tabs { BrowserTab, css, open_tab, role, wait }
import ./plain_text { read_book }
import ./steps {
  as_saved, bends_and_hitches, choose, open_on_phone, open_outline, save_in_another_tab, saved_book,
  three_bights, titles,
}

with test_tabs

// A plan's branches, or the reason that it's refused.
fn plan(tab: BrowserTab, way: Way) -> List<Text> {
  tab.texts(css(".plan.{way.name} :is(li, .refusal)"))
}

fn take_plan(tab: BrowserTab, way: Way) { tab.click(role(:button, way.label)) }

test "what a moved section needs follows it, and one Undo takes that back" {
  tab = open_tab("/")
  tab.press_in("Move Steam and heat", "enter")
  for _ in 0..5 { tab.press("up") }
  tab.press("enter")
  before = titles(tab)
  expect before.has("3.2 Steam and heat") and tab.is_visible("4 to mend")
  expect tab.texts(css(".problems li:has(.reorder) b")) == ["baker’s percentage", "cold proof"]

  tab.click(css(".problems li:nth-child(2) .reorder"))
  expect plan(tab, :earlier) == [
    "Mixing (3.3 to 3.2, for autolyse)",
    "The first rise (3.4 to 3.3, for bulk rise)",
    "A night in the fridge (4.1 to 3.4)",
  ]
  expect plan(tab, :later) == ["Steam and heat (3.2 to 4.2)"]
  expect titles(tab) == before
  take_plan(tab, :earlier)
  expect tab.is_visible("3 sections moved. 1 problem mended.") and tab.is_visible("3 to mend")
  expect titles(tab).has("3.5 Steam and heat") and titles(tab).has("3.6 Shaping")
  tab.click("Undo")
  expect titles(tab) == before and tab.is_visible("4 to mend")
}

const rescue = """
  Basics
    Rope
      Introduces: rope
    Rescue
      Introduces: casualty
      Relies on: bowline
    First aid
      Relies on: casualty
  Loops
    Bights
      Introduces: bight
      Relies on: rope
    Storage
    The bowline
      Introduces: bowline
      Relies on: bight
  """

test "either plan mends what no single move can, from the list or from the section's panel" {
  tab = open_outline([rescue])
  if each(false, true) { choose(tab, "1.2 Rescue") }
  expect tab.texts(css(".problems li > button")) == ["Introduce bowline in 1.2", "Reorder…"]
  tab.click("Reorder…")
  way = each(Way.earlier, Way.later)
  take_plan(tab, way)
  expect titles(tab).join(", ") == match way {
    :earlier => "1 Basics, 1.1 Rope, 1.2 Bights, 1.3 The bowline, 1.4 Rescue, 1.5 First aid, 2 Loops, 2.1 Storage"
    :later => "1 Basics, 1.1 Rope, 2 Loops, 2.1 Bights, 2.2 Storage, 2.3 The bowline, 2.4 Rescue, 2.5 First aid"
  }

  expect tab.is_visible("2 sections moved. 1 problem mended.")
  expect tab.count(css(".problems li, .problem-count, dialog")) == 0
}

test "going earlier brings the first introduction that explains a use, and no other" {
  tab = open_outline([three_bights])
  tab.click("Reorder…")
  expect plan(tab, :earlier) == ["Bights (3 to 1, for bight)", "The bowline (5 to 2)"]
  take_plan(tab, :earlier)
  expect titles(tab)
    == ["1 Bights", "2 The bowline", "3 Rescue", "4 Lore optional", "5 More bights"]
}

test "a plan can take reading out of an optional branch, and says so, but puts none inside" {
  tab = open_outline([
    "Coiling", "Relies on: lay", "History (optional)", " Fibres", "Introduces: hemp", " Ropewalks",
    "Introduces: lay", "Relies on: hemp", " Museums", "Relies on: hemp",
  ])
  tab.click("Reorder…")
  expect plan(tab, :later) == ["It would go inside “History”, which is optional."]
  expect tab.texts(css(".plan button")) == ["Move the introduction earlier"]
  expect plan(tab, :earlier) == [
    "Fibres (2.1 to 1, for hemp) This takes it out of “History”, which is optional.",
    "Ropewalks (2.2 to 2) This takes it out of “History”, which is optional.",
  ]
  take_plan(tab, :earlier)
  expect titles(tab)
    == ["1 Fibres", "2 Ropewalks", "3 Coiling", "4 History optional", "4.1 Museums"]
  expect tab.is_visible(
    "2 sections moved. 1 problem mended. This takes reading out of “History”, which is optional."
  )
}

test "out of two optional branches, a plan names the outer, as a move by hand does" {
  tab = open_outline([
    "Coiling", "Relies on: lay", "History (optional)", " Fibres (optional)", "  Hemp",
    "Introduces: hemp", "  Ropewalks", "Introduces: lay", "Relies on: hemp", " Museums",
  ])
  sentence = "This takes it out of “History”, which is optional."
  tab.click("Reorder…")
  expect plan(tab, :earlier)
    == ["Hemp (2.1.1 to 1, for hemp) {sentence}", "Ropewalks (2.1.2 to 2) {sentence}"]
  expect removal(tab, :earlier) == ["Remove what this leaves empty: 2.1 Fibres"]
  take_plan(tab, :earlier)
  expect titles(tab) == ["1 Hemp", "2 Ropewalks", "3 Coiling", "4 History optional", "4.1 Museums"]
  tab.click("Undo")
  tab.click("Move Hemp")
  tab.hover("Safe: at the start of the book")
  expect tab.has_text(css(".verdict"), sentence)
}

test "an optional branch goes later whole, and the sections inside it are counted" {
  tab = open_outline([
    "Rescue", "Introduces: casualty", "Relies on: bowline", "Stories (optional)", " At sea",
    " On the Eiger", "Relies on: casualty", "Rope", "Loops", "Introduces: bowline",
  ])
  tab.click("Reorder…")
  expect plan(tab, :earlier) == ["Loops (4 to 1)"]
  expect plan(tab, :later) == ["Rescue (1 to 3)", "Stories (2 to 4, for casualty)"]
  take_plan(tab, :later)
  expect titles(tab)
    == ["1 Rope", "2 Loops", "3 Rescue", "4 Stories optional", "4.1 At sea", "4.2 On the Eiger"]
  expect tab.is_visible("4 sections moved. 1 problem mended.")
}

test "both plans are refused in a circle, even if an idea has another introduction further on" {
  tab = open_outline([bends_and_hitches, each("", "Glossary\nIntroduces: loop")])
  tab.click("Reorder…")
  expect plan(tab, :earlier) == ["“Bends” would have to move too."]
  expect plan(tab, :later) == ["“Hitches” would have to move too."]
  expect tab.count(css(".plan button")) == 0
}

test "a plan is refused if it would show a listed problem to new readers" {
  tab = open_outline([
    "Coiling", "Relies on: lay", "History (optional)", "Introduces: hemp", "Rope",
    "Introduces: lay", "Relies on: hemp",
  ])
  expect tab.is_visible("2 to mend") and tab.texts(css(".problems li:has(.reorder) b")) == ["lay"]
  tab.click("Reorder…")
  expect plan(tab, :earlier) == ["“Rope” would use hemp unexplained for new readers."]
  expect plan(tab, :later) == ["Coiling (1 to 3)"]
  take_plan(tab, :later)
  expect tab.is_visible("1 to mend") and tab.is_visible("1 section moved. 1 problem mended.")
}

test "a plan is refused if its problem would remain" {
  tab = open_outline(["Coiling", "Relies on: lay", "History (optional)", "Introduces: lay"])
  tab.click("Reorder…")
  expect plan(tab, each(:earlier, :later)) == ["“Coiling” would still use lay unexplained."]
}

test "the message counts every problem that's mended, and names each optional branch once" {
  tab = open_outline([
    "A", "Relies on: x, y", "B (optional)", " C", "Introduces: y", " D", "Introduces: x",
    "Relies on: y", "E", "Relies on: y",
  ])
  tab.click(css(".problems li:first-child .reorder"))
  take_plan(tab, :earlier)
  expect tab.is_visible(
    "2 sections moved. 3 problems mended. 1 empty heading removed. This takes reading out of “B”, which is optional."
  )
}

test "Escape changes nothing and gives the focus back, and a plan unhides what it moves" {
  tab = open_outline([rescue])
  tab.click("Fold all")
  tab.press_in("Reorder…", "enter")
  expect tab.is_focused("Cancel")
  tab.press("escape")
  expect tab.count(css("dialog")) == 0 and tab.is_disabled("Undo") and tab.is_focused("Reorder…")
  tab.press("enter")
  tab.press("tab")
  tab.press("enter")
  expect titles(tab)[2..4] == ["1.2 Bights", "1.3 The bowline"] and titles(tab).last() == "2 Loops"
  expect tab.is_focused("Move Bights")
}

test "the plans close when another tab changes the book" {
  tab = open_outline([rescue])
  tab.click("Reorder…")
  take_plan(tab, :earlier)
  tab.click("Undo")
  tab.click("Reorder…")
  expect plan(tab, :earlier)[0] == "Bights (2.1 to 1.2, for bight)"
  other = open_tab("/")
  choose(other, "2.1 Bights")
  other.click("Delete")
  expect tab.count(css("dialog")) == 0 and titles(tab) == titles(other)
  expect tab.is_visible(
    "The book has changed, so those plans no longer apply. Please try that again."
  )
}

test "a plan isn't carried out on a book that changed unheard, though it would fit" {
  tab = open_outline([rescue])
  tab.click("Reorder…")
  changed = rescue.replace("Storage", "Storage\nIntroduces: bight")
  save_in_another_tab(tab, as_saved([changed]), is_heard: false)
  take_plan(tab, :earlier)
  expect titles(tab)[2] == "1.2 Rescue" and tab.count(css("dialog")) == 0
  expect tab.count(css(".toast")) == 1 and tab.has_text(css(".toast"), "changed in another tab")
}

test "on a phone, a long plan fits the screen's width, and its button can be reached" {
  chain = List.filled_by(30, at => "{"Long".repeat(20)}\nIntroduces: {at + 1}\nRelies on: {at}")
  tab = open_on_phone(["A\nRelies on: 30", "B\nIntroduces: 0", chain.join("\n")], 360)
  tab.tap("Reorder…")
  box = tab.bounding_box(css("dialog"))
  expect box.x >= 0 and box.x + box.width <= 360 and box.y >= 0 and box.y + box.height <= 740
  expect not tab.overflows_horizontally(css("dialog"))
  tab.tap(role(:button, Way.earlier.label))
  expect tab.is_visible("31 sections moved. 1 problem mended.")
}

test "a double click on the button opens the plans, and takes neither" {
  tab = open_outline([rescue])
  tab.resize(each(360, 1280), 740)
  tab.double_click("Reorder…")
  expect tab.is_disabled("Undo") and tab.count(css("dialog")) == 1
}

test "a section that's been picked up is put back when the plans open" {
  tab = open_outline([rescue])
  tab.press_in("Move Rope", "enter")
  expect tab.count(css(".carried")) == 1
  tab.press_in("Reorder…", "enter")
  expect tab.count(css(".carried")) == 0 and tab.count(css("dialog")) == 1
}

test "an idea that was being typed is in the book before the plans are made" {
  tab = open_outline([rescue])
  choose(tab, "1.2 Rescue")
  tab.type("Introduces", "bight")
  tab.click("Reorder…")
  wait(1s)
  expect plan(tab, :earlier) == ["“Rescue” would have to move too."]
}

fn tick_box(way: Way) -> Text { css(".plan.{way.name} input[type=checkbox]") }

// The words beside a plan's tick box, if it has one.
fn removal(tab: BrowserTab, way: Way) -> List<Text> { tab.texts(css(".plan.{way.name} label")) }

const loops = """
  Basics
    Rope
      Introduces: rope
    Rescue
      Relies on: bowline
  Loops
    Bights
      Introduces: bight
      Relies on: rope
    The bowline
      Introduces: bowline
      Relies on: bight
  Care
    Storage
  """

test "a plan removes the chapter that it leaves empty, and one Undo brings back the whole book" {
  tab = open_outline([loops])
  tab.click("Reorder…")
  expect plan(tab, :later) == ["Rescue (1.2 to 2.3)"] and tab.count(tick_box(:later)) == 0
  expect plan(tab, :earlier) == ["Bights (2.1 to 1.2, for bight)", "The bowline (2.2 to 1.3)"]
  expect tab.is_checked("Remove what this leaves empty: 2 Loops")
  take_plan(tab, :earlier)
  expect titles(tab).join(", ")
    == "1 Basics, 1.1 Rope, 1.2 Bights, 1.3 The bowline, 1.4 Rescue, 2 Care, 2.1 Storage"
  expect tab.is_visible("2 sections moved. 1 problem mended. 1 empty heading removed.")
  expect tab.is_focused("Move Bights")
  tab.click("Undo")
  expect saved_book(tab) == read_book(loops) and tab.is_disabled("Undo")
}

test "a box that's unticked by keyboard removes nothing, and is ticked again next time" {
  tab = open_outline([loops])
  tab.press_in("Reorder…", "enter")
  tab.press("tab")
  expect tab.is_focused(tick_box(:earlier))
  tab.press("space")
  expect not tab.is_checked(tick_box(:earlier)) and tab.is_disabled("Undo")
  tab.press("tab")
  tab.press("enter")
  expect titles(tab).join(", ")
    == "1 Basics, 1.1 Rope, 1.2 Bights, 1.3 The bowline, 1.4 Rescue, 2 Loops, 3 Care, 3.1 Storage"
  expect tab.is_visible("2 sections moved. 1 problem mended.")
  tab.click("Undo")
  tab.click("Reorder…")
  expect tab.is_checked(tick_box(:earlier))
  tab.click(tick_box(:earlier))
  tab.click("Cancel")
  tab.click("Reorder…")
  expect tab.is_checked(tick_box(:earlier))
}

const emergencies = """
  Emergencies
    Rescue
      Relies on: bowline
  Loops
    The bowline
      Introduces: bowline
  """

test "each card has its own box, and its numbers follow it" {
  tab = open_outline([emergencies])
  tab.click("Reorder…")
  expect removal(tab, :earlier) == ["Remove what this leaves empty: 2 Loops"]
  expect removal(tab, :later) == ["Remove what this leaves empty: 1 Emergencies"]
  expect plan(tab, :later) == ["Rescue (1.1 to 1.2)"]
  tab.click(tick_box(:later))
  expect plan(tab, :later) == ["Rescue (1.1 to 2.2)"] and tab.is_checked(tick_box(:earlier))
  expect removal(tab, :later) == ["Remove what this leaves empty: 1 Emergencies"]
  expect titles(tab) == ["1 Emergencies", "1.1 Rescue", "2 Loops", "2.1 The bowline"]
  tab.click(tick_box(:later))
  tab.click(tick_box(:earlier))
  take_plan(tab, :later)
  expect titles(tab) == ["1 Loops", "1.1 The bowline", "1.2 Rescue"]
}

const background = """
  Coiling
    Relies on: lay
  Background
    History (optional)
      Ropewalks
        Introduces: lay
  Notes
  """

test "a parent goes with the optional heading that was all it had, and Undo restores both" {
  tab = open_outline([background])
  tab.click("Reorder…")
  expect plan(tab, :later) == ["It would go inside “History”, which is optional."]
  expect tab.count(tick_box(:later)) == 0
  expect removal(tab, :earlier) == ["Remove what this leaves empty: 2 Background, 2.1 History"]
  take_plan(tab, :earlier)
  expect titles(tab) == ["1 Ropewalks", "2 Coiling", "3 Notes"]
  expect tab.is_visible(
    "1 section moved. 1 problem mended. 2 empty headings removed. This takes reading out of “History”, which is optional."
  )
  tab.click("Undo")
  expect titles(tab)
    == ["1 Coiling", "2 Background", "2.1 History optional", "2.1.1 Ropewalks", "3 Notes"]
}

test "a section that was already empty stays, and keeps its parent" {
  tab = open_outline([background.replace("Notes", "  Sources\nNotes")])
  tab.click("Reorder…")
  expect removal(tab, :earlier) == ["Remove what this leaves empty: 2.1 History"]
  take_plan(tab, :earlier)
  expect titles(tab) == ["1 Ropewalks", "2 Coiling", "3 Background", "3.1 Sources", "4 Notes"]
}

test "the box names an empty heading, but not its parent that introduces an idea" {
  tab = open_outline([
    background.replace("Background", "Background\nIntroduces: hemp"),
    "Relies on: hemp",
  ])
  tab.click("Reorder…")
  expect removal(tab, :earlier) == ["Remove what this leaves empty: 2.1 History"]
  take_plan(tab, :earlier)
  expect titles(tab) == ["1 Ropewalks", "2 Coiling", "3 Background", "4 Notes"]
  expect tab.is_visible("Nothing is used before it’s explained")
}

test "a heading that introduces an idea isn't empty, even if that comes too late to help" {
  tab = open_outline([
    "Emergencies", " Rescue", "Relies on: bowline", " Hauling", "Relies on: fixed loop", "Loops",
    "Introduces: fixed loop", " The bowline", "Introduces: bowline",
  ])
  tab.click(css(".problems li:first-child .reorder"))
  expect tab.count(tick_box(:earlier)) == 0
  take_plan(tab, :earlier)
  expect titles(tab) == ["1 Emergencies", "1.1 The bowline", "1.2 Rescue", "1.3 Hauling", "2 Loops"]
  expect tab.is_visible("1 section moved. 1 problem mended.")
  expect tab.texts(css(".problems p"))
    == ["1.3 Hauling relies on fixed loop, which isn’t introduced until 2 Loops."]
}

test "a heading that relies on an idea isn't empty, and keeps the one around it" {
  tab = open_outline([
    "Rope",
    "Introduces: rope",
    "Rescue",
    "Relies on: bowline",
    "Knots",
    " Loops",
    "Relies on: rope",
    "  Fixed loops",
    "   The bowline",
    "Introduces: bowline",
  ])
  tab.click("Reorder…")
  expect removal(tab, :earlier) == ["Remove what this leaves empty: 3.1.1 Fixed loops"]
  take_plan(tab, :earlier)
  expect titles(tab) == ["1 Rope", "2 The bowline", "3 Rescue", "4 Knots", "4.1 Loops"]
  expect tab.texts(css("#section-4 .relied_on")) == ["rope"]
}

test "on a phone, a box with long titles fits, and a tap on its words unticks it" {
  tab = open_on_phone([emergencies.replace("Emergencies", "Long".repeat(20))], each(360, 600))
  tab.tap("Reorder…")
  expect not tab.overflows_horizontally(css("dialog"))
  (label, button) = (css(".plan.later label"), css(".plan.later button"))
  box = tab.bounding_box(label)
  expect box.y + box.height <= tab.bounding_box(button).y
  expect tab.bounding_box(css(".plan.earlier label")).height >= 44
  tab.tap(label)
  expect plan(tab, :later) == ["Rescue (1.1 to 2.2)"]
  tab.tap(button)
  expect titles(tab)[1..] == ["2 Loops", "2.1 The bowline", "2.2 Rescue"]
}
