import test_tabs { BrowserTab, css }
import ./book { Book }
import ./steps {
  add_idea, choose_by_key, flagged, open_outline, saved_book, show_screen, splicing, summary,
  titles,
}

with test_tabs

test "Ctrl+Z after a merge undoes the merge" {
  tab = open_outline([splicing])
  tab.click("Ideas")
  add_idea(tab, "Rename bight", "eye")
  tab.press("ctrl+z")
  tab.click("Outline")
  expect summary(saved_book(tab)) == "Rope +bight; Splicing <eye" and flagged(tab) == ["eye"]
  tab.click("Redo")
  expect summary(saved_book(tab)) == "Rope +eye; Splicing <eye" and flagged(tab) == []
}

test "Ctrl+Z in a field with no typing undoes the last change, and leaves the other fields alone" {
  tab = open_outline([splicing])
  tab.type("Book title", "Knots")
  tab.click("Add a chapter")
  tab.press("ctrl+z")
  expect titles(tab) == ["1 Rope", "2 Splicing"] and tab.value("Book title") == "Knots"
  tab.click("Add a chapter")
  tab.type("Section title", "Care")
  add_idea(tab, "Introduces", "coil")
  tab.press("ctrl+z")
  expect summary(saved_book(tab)) == "Rope +bight; Splicing <eye; Care"
  expect tab.value("Introduces") == ""
}

test "Ctrl+Z undoes the last change while a section is carried, and puts the section back" {
  tab = open_outline([splicing])
  tab.click("Introduce eye in 2")
  tab.click("Move Rope")
  expect tab.count(css(".place")) > 0
  tab.press("ctrl+z")
  expect tab.count(css(".place")) == 0
  expect summary(saved_book(tab)) == "Rope +bight; Splicing <eye" and flagged(tab) == ["eye"]
  tab.press("ctrl+y")
  expect summary(saved_book(tab)) == "Rope +bight; Splicing +eye <eye"
}

// Each of these leaves the cursor where an author's would be.
type Step =
  | name_book
  | add_chapter
  | name_section
  | enter_idea
  | take_chip
  | rename
  | merge
  | pick_up
  | half_type
  | use_dialog
  | undo
  | redo

type Steps = List<Step> where it.size <= 6

fn take_step(tab: BrowserTab, step: Step, word: Str) {
  first_name = css("tr:first-child .name")
  match step {
    :undo => return tab.press("ctrl+z")
    :redo => return tab.press("ctrl+shift+z")
    :rename | :merge => show_screen(tab, "Ideas")
    else => {
      show_screen(tab, "Outline")
      choose_by_key(tab, 1)
    }
  }

  match step {
    :name_book => tab.type("Book title", word)
    :add_chapter => tab.press_in("Add a chapter", "enter")
    :name_section => tab.type("Section title", word)
    :enter_idea => add_idea(tab, "Introduces", word)
    :take_chip => tab.press_in("Introduces", "backspace")
    :rename => add_idea(tab, first_name, word)
    :merge => add_idea(tab, first_name, "eye")
    :pick_up => tab.press_in(css("#grip-1"), "enter")
    :half_type => {
      tab.type("Relies on", word)
      tab.press("ctrl+z")
      expect tab.value("Relies on") == ""
    }
    :use_dialog => {
      before = saved_book(tab)
      tab.press_in("Book", "enter")
      tab.press_in("Paste or open an outline…", "enter")
      for key in ["ctrl+z", "ctrl+z", "ctrl+shift+z"] {
        tab.press(key)
        expect saved_book(tab) == before
      }

      tab.press("escape")
    }
    :undo | :redo => {}
  }
}

test "wherever the cursor is, the keys go through the book's versions and make no others" (
  steps: Steps,
) {
  tab = open_outline([splicing])
  var versions: List<Book> = [saved_book(tab)], at = 0, has_typing_to_redo = false
  for index, step in steps + [Step.undo, Step.undo, Step.redo] {
    if step == :redo and has_typing_to_redo { continue }
    take_step(tab, step, "w{index}")
    was_at = at
    match step {
      :undo => at = max(at - 1, 0)
      :redo => at = min(at + 1, versions.size - 1)
      :take_chip | :pick_up | :half_type | :use_dialog => {}
      else => if saved_book(tab) != versions[at] {
        at += 1
        versions = versions[..at] + [saved_book(tab)]
      }
    }

    has_typing_to_redo = step == :half_type or (has_typing_to_redo and at == was_at)
    expect saved_book(tab) == versions[at]
  }

  show_screen(tab, "Contents")
  expect saved_book(tab) == versions[at]
}

test "in a dialog, the keys take back its own typing, and never the book's" {
  tab = open_outline(["Rescue", "Relies on: bowline", "Loops", "Introduces: bowline"])
  tab.type("Book title", "Knots")
  if each(true, false) {
    tab.click("Reorder…")
  } else {
    tab.click("Book")
    tab.click("Paste or open an outline…")
    tab.type(css("textarea"), "R")
    tab.press("ctrl+z")
    expect tab.value(css("textarea")) == ""
  }

  for key in ["ctrl+z", "ctrl+z", "ctrl+shift+z"] {
    tab.press(key)
    expect saved_book(tab).title == "Knots" and tab.count(css("dialog")) == 1
  }

  tab.press("escape")
  expect tab.value("Book title") == "Knots"
}
