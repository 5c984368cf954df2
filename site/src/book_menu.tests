import json
import test_tabs { BrowserTab, css, open_tab, role }
import ./sample { sample_book }
import ./steps {
  SavedBy, as_saved, choose, flagged, open_outline, paste_outline, save_in_another_tab, saved_book,
  summary, titles, use_book_menu,
}

with test_tabs

fn open_file(tab: BrowserTab, name: Str, contents: [u8]) {
  tab.add_file(name, "application/json", contents)
  tab.type(css("input[type=file]"), name)
}

test "each screen of an empty book says what will go there" {
  tab = open_tab("/")
  use_book_menu(tab, "Start an empty book")
  expect tab.has_text(css("main"), "no chapters yet")
  tab.click("Ideas")
  expect tab.has_text(css("main"), "will appear here")
  tab.click("Contents")
  expect tab.has_text(css("main"), "will be listed here")
}

test "a pasted outline replaces the author's work only if she agrees" {
  tab = open_tab("/")
  tab.type("Book title", "Mine")
  tab.click("Fold all")
  paste_outline(tab, "Rope\n  Loops\n  Relies on: bight")
  tab.click("Keep it")
  expect saved_book(tab).title == "Mine"
  tab.click("Use this outline")
  tab.click("Replace it")
  expect titles(tab) == ["1 Rope", "1.1 Loops"] and flagged(tab) == ["bight"]
  tab.click("Undo")
  expect tab.value("Book title") == "Mine"
}

test "a pasted outline loses its bold marks and its own numbers" {
  tab = open_tab("/")
  paste_outline(tab, """
    1. Rope
       **Introduces:** lay
       1.1 Parts
       3.5 mm cord
       **History (optional)**
    2) Loops
       - **Relies on**: lay, **bight**
    10 useful knots
    ## 4. Notes marked **
    """)
  expect titles(tab) == [
    "1 Rope",
    "1.1 Parts",
    "1.2 3.5 mm cord",
    "1.3 History optional",
    "2 Loops",
    "3 10 useful knots",
    "4 Notes marked **",
  ]
  expect tab.is_visible("1 to mend")
  expect tab.texts(css(".problems p")) == ["2 Loops relies on bight, which is never introduced."]
}

test "pasted Markdown's title names the book, and each of its chapters has a note" {
  tab = open_tab("/")
  paste_outline(tab, "# My Book\n\n## 1. Rope\n### 1.1 Parts\n## 2. Loops")
  expect tab.value("Book title") == "My Book" and titles(tab) == ["1 Rope", "1.1 Parts", "2 Loops"]
  tab.click("Contents")
  expect tab.count(css(".note")) == 2
}

test "an outline that's being typed outlasts a stray Escape" {
  tab = open_tab("/")
  use_book_menu(tab, "Paste or open an outline…")
  tab.type(css("textarea"), "Rope")
  tab.press("escape")
  use_book_menu(tab, "Paste or open an outline…")
  expect tab.value(css("textarea")) == "Rope"
}

type Exit = escape | click_outside | cancel | reload | refused | open_a_copy | used

test "however its dialog ends, an outline is kept until it has become the book" {
  exit = each(Exit.all)
  other = as_saved(["Other"])
  tab = open_outline([])
  use_book_menu(tab, "Paste or open an outline…")
  tab.paste(css("textarea"), "Rope")
  match exit {
    :escape => tab.press("escape")
    :click_outside => {
      tab.point_at(role(:dialog), -20.0, -20.0)
      tab.pointer_down()
      tab.pointer_up()
    }
    :cancel => tab.click("Cancel")
    :reload => tab.reload()
    :refused => {
      save_in_another_tab(tab, other, is_heard: false)
      tab.click("Use this outline")
    }
    :open_a_copy => open_file(tab, "other.json", other.bytes)
    :used => tab.click("Use this outline")
  }

  expect tab.is_visible(css("textarea")) == (exit == :refused)
  if exit != :refused { use_book_menu(tab, "Paste or open an outline…") }
  expect tab.value(css("textarea")) == if exit == :used { "" } else { "Rope" }
  tab.click("Cancel")
  expect titles(tab).has("1 Rope") == (exit == :used)
}

// Pastes an outline in which Loops relies on an idea that only this line's section introduces.
fn paste_rope(tab: BrowserTab, line: Str) {
  paste_outline(tab, "Rope\n  {line}\n    Introduces: lay\nLoops\n  Relies on: lay")
}

test "a section that's pasted as optional, in any capitals, satisfies no required one" {
  tab = open_tab("/")
  paste_rope(tab, each("History (optional)", "History (Optional)", "History (OPTIONAL)"))
  expect tab.is_visible("1 to mend")
  expect tab.texts(css(".problems p"))
    == ["2 Loops relies on lay, but its readers may have skipped 1.1 History, which is optional."]
  choose(tab, "1.1 History optional")
  expect tab.value("Section title") == "History" and tab.is_checked("Optional reading")
}

test "the word optional elsewhere in a pasted line is only part of the title" {
  title = each("Optional extras", "The (optional) whipping")
  tab = open_tab("/")
  paste_rope(tab, title)
  expect tab.is_visible("Nothing is used before it’s explained")
  choose(tab, "1.1 {title}")
  expect tab.value("Section title") == title and not tab.is_checked("Optional reading")
}

test "a pasted idea keeps its first spelling, whatever its capitals, and ß counts as ss" {
  tab = open_tab("/")
  paste_outline(tab, "Sizes\n  Introduces: Maße, mA\nWeights\n  Relies on: Masse, MA")
  expect summary(saved_book(tab)) == "Sizes +Maße +mA; Weights <Maße <mA"
  expect tab.is_visible("Nothing is used before it’s explained")
}

test "a downloaded copy opens in another browser, and other files are refused" {
  home = open_tab("/")
  home.click("Introduce crumb in 5.1")
  use_book_menu(home, "Download a copy")
  download = home.downloads()[0]
  away = open_tab("/", browser: "laptop")
  use_book_menu(away, "Paste or open an outline…")
  open_file(away, "other.json", `{"name":"Not a book"}`.bytes)
  expect away.has_text(role(:alert), "isn’t a book")
  open_file(away, download.name, download.body)
  expect away.texts(css(".section")) == home.texts(css(".section"))
}

test "two spellings are one idea, in an opened copy or in a book that was saved earlier" {
  text = `{"sections":[{"id":1,"title":"A","introduces":["Gluten"]},{"id":2,"title":"B","relies_on":["gluten"]}]}`
  tab = open_tab("/")
  if each(true, false) {
    use_book_menu(tab, "Paste or open an outline…")
    open_file(tab, "edited.json", text.bytes)
  } else {
    tab.store(each(SavedBy.all).area, "book", text)
    tab.reload()
  }

  expect tab.texts(css(".section")) == ["1 A Gluten", "2 B Gluten"]

  // The respelling mustn't be taken for another tab's change, which would refuse this one.
  tab.click("Add a chapter")
  expect titles(tab) == ["1 A", "2 B", "3 Untitled"]
}

test "agreeing to replace one book doesn't replace another that has been opened since" {
  (first, second) = (open_outline(["Title: Scraps"]), open_tab("/"))
  use_book_menu(first, "Start an empty book")
  second.type("Book title", "Knots")
  first.click("Replace it")
  expect second.value("Book title") == "Knots"
}

type Replacement = empty | sample | pasted | downloaded

test "no way of replacing a book erases what another tab saved while it was asking" {
  (replacement, is_heard) = (each(Replacement.all), each(true, false))
  tab = open_outline(["Scraps"])
  match replacement {
    :empty => use_book_menu(tab, "Start an empty book")
    :sample => use_book_menu(tab, "Open the sample")
    :pasted => paste_rope(tab, "History")
    :downloaded => {
      use_book_menu(tab, "Paste or open an outline…")
      open_file(tab, "empty.json", `{"sections":[]}`.bytes)
    }
  }

  save_in_another_tab(tab, as_saved(["Newer"]), is_heard: is_heard)
  tab.click("Replace it")
  expect tab.has_text(css(".toast"), "changed in another tab")
  tab.reload()
  expect titles(tab) == ["1 Newer"]
}

test "a copy or a saved book with both apostrophes has one idea, spelled the first way" {
  text = json.encode(sample_book())
    .replace(`"protein","starch"`, `"protein","starch","baker's percentage"`)
  tab = open_tab("/")
  if each(true, false) {
    use_book_menu(tab, "Paste or open an outline…")
    open_file(tab, "copy.json", text.bytes)
  } else {
    save_in_another_tab(tab, text, is_heard: false)
    tab.reload()
  }

  expect tab.is_visible("2 to mend") and tab.count(css(".toast, .alert")) == 0
  tab.click("Ideas")
  tab.type("Find an idea", "baker")
  tab.press("enter")
  expect tab.count(css(".name")) == 1 and tab.value(css(".name")) == "baker's percentage"
  expect tab.texts(css(".sources .link")) == ["1.1 Flour", "3.1 Reading a formula"]
}
