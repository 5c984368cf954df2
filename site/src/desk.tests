import test_tabs { css, open_tab, role }
import ./steps {
  SavedBy, as_saved, choose, choose_by_key, open_outline, open_saved, save_in_another_tab, titles,
}

with test_tabs

test "the book and its folds outlast a reload" {
  tab = open_tab("/")
  tab.type("Book title", "Bread")
  tab.click("Fold all")
  tab.reload()
  expect tab.value("Book title") == "Bread" and titles(tab).size == 5
}

// A test can't kill the browser, so this one loses what that can lose.
test "the book outlasts a crash that undoes the latest saves to local storage" {
  tab = open_tab("/")
  tab.type("Book title", "Bread")
  for key in tab.stored_keys(:local) { tab.store(:local, key, none, is_heard: false) }
  tab.reload()
  expect tab.value("Book title") == "Bread"
}

test "a book from an earlier release opens, and doesn't come back over later changes" {
  tab = open_saved(`{"sections":[{"id":1,"title":"Rope"}]}`, by: :earlier_release)
  tab.click("Add a chapter")
  tab.click("Undo")
  expect titles(tab) == ["1 Rope"]
  tab.click("Redo")
  tab.reload()
  expect titles(tab) == ["1 Rope", "2 Untitled"]
}

test "a deletion is one step to undo, and so is a spell of typing in one field" {
  tab = open_tab("/")
  choose(tab, "1 What bread is made of")
  tab.type("Book title", "Bread")
  tab.type("Section title", "Basics")
  tab.click("Delete, with 3 inside")
  tab.press("ctrl+z")
  expect titles(tab)[..2] == ["1 Basics", "1.1 Flour"]
  tab.click("Undo")
  expect titles(tab)[0] == "1 What bread is made of" and tab.value("Book title") == "Bread"
  tab.click("Undo")
  expect tab.is_disabled("Undo")
  tab.click("Redo")
  tab.press("ctrl+shift+z")
  expect titles(tab)[0] == "1 Basics"
}

test "undoing one title leaves another, whose section was closed by Escape" {
  tab = open_outline(["A", "B"])
  choose(tab, "1 A")
  tab.type("Section title", "One")
  tab.press("escape")
  choose(tab, "2 B")
  tab.type("Section title", "Two")
  tab.click("Undo")
  expect titles(tab) == ["1 One", "2 B"]
}

// Field 0 is the book's title, and the others are those of the sections with these ids.
data Spell { field: Int where 0 <= it <= 2, ends_by_escape: Bool }
type Spells = List<Spell> where it.size <= 4

test "each visit to a title is one step to undo, however it ends" (spells: Spells) {
  tab = open_outline(["A", "B"])
  var versions = List<List<Text>>()
  for index, spell in spells {
    versions.push(titles(tab) + [tab.value("Book title")])
    choose_by_key(tab, max(spell.field, 1))
    tab.type(if spell.field == 0 { "Book title" } else { "Section title" }, "T{index}")
    tab.press(if spell.ends_by_escape { "escape" } else { "tab" })
  }

  for version in versions.reversed() {
    tab.press_in("Undo", "enter")
    expect titles(tab) + [tab.value("Book title")] == version
  }

  expect tab.is_disabled("Undo")
}

test "two tabs keep each other's work, and neither can undo the other's" {
  (first, second) = (open_tab("/"), open_tab("/"))
  choose(first, "2.1 Wild yeast")
  first.type("Section title", "Yeast")
  choose(second, "1 What bread is made of")
  second.click("Delete, with 3 inside")
  expect first.is_disabled("Undo")
  first.type("Section title", "Yeasts")
  expect titles(second)[..2] == ["1 The starter", "1.1 Yeasts"]
}

test "a tab that missed another's save doesn't write over it" {
  tab = open_tab("/")
  choose(tab, "1.1 Flour")
  save_in_another_tab(tab, as_saved(["Newer"]), is_heard: false)
  tab.click("Add after")
  expect titles(tab) == ["1 Newer"] and tab.has_text(css(".toast"), "changed in another tab")
}

test "another tab's save takes over from the open book, whichever release saved that" {
  tab = open_saved(as_saved(["Rope"]), by: each(SavedBy.all))
  is_heard = each(true, false)
  save_in_another_tab(tab, as_saved(["Newer"]), is_heard: is_heard)
  tab.click("Add a chapter")
  expect titles(tab) == if is_heard { ["1 Newer", "2 Untitled"] } else { ["1 Newer"] }
}

test "a section can be added to a book that has the largest id, and is saved" {
  tab = open_saved(`{"sections":[{"id":9223372036854775807,"title":"A"}]}`, by: each(SavedBy.all))
  tab.click("Add a chapter")
  tab.type("Section title", "B")
  tab.click("Add after")
  tab.reload()
  expect titles(tab) == ["1 A", "2 B", "3 Untitled"]
}

test "a damaged save is reported" {
  tab = open_tab("/")
  tab.store(each(SavedBy.all).area, "book", `{"sections":[{"id":1,"title":"Too deep","depth":3}]}`)
  tab.reload()
  expect tab.has_text(role(:alert), "couldn’t be read") and titles(tab).size == 22
}

test "the author can go on working when the storage is full" {
  tab = open_tab("/")
  tab.set_storage_full(true)
  tab.click("Add a chapter")
  tab.type("Section title", "Recipes")
  expect titles(tab).last() == "6 Recipes" and tab.is_visible(css(".unsaved"))
  tab.set_storage_full(false)
  tab.click("Add inside")
  expect not tab.is_visible(css(".unsaved"))
}

test "the browser asks before work that couldn't be saved is left" {
  tab = open_outline(["A"])
  tab.set_storage_full(true)
  tab.click("Add a chapter")
  tab.reload()
  expect tab.browser_messages() == ["Leave site?"]
}

type Happening = fill | free | add | retitle | undo | dismiss
type Happenings = List<Happening> where it.size <= 6

test "a reload loses nothing, unless a warning was showing and the browser asked" (
  happenings: Happenings,
  by: SavedBy,
) {
  tab = open_saved(as_saved(["A"]), by: by)
  for index, happening in happenings {
    match happening {
      :fill | :free => tab.set_storage_full(happening == :fill)
      :add => tab.click("Add a chapter")
      :retitle => tab.type("Book title", "{index}")
      :undo => if tab.is_enabled("Undo") { tab.click("Undo") }
      :dismiss => if tab.is_visible(role(:button, "Dismiss")) { tab.click("Dismiss") }
    }
  }

  shown = titles(tab) + [tab.value("Book title")]
  was_warned = tab.count(role(:alert), showing: "download a copy") == 1
  tab.reload()
  expect was_warned or titles(tab) + [tab.value("Book title")] == shown
  expect was_warned == tab.browser_messages().has("Leave site?")
  expect happenings.has(:fill) or not was_warned
}
