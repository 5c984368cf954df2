// Steps and questions that the page tests share.
import json
import test_tabs { BrowserTab, TabStorageArea, css, open_blank_tab, open_tab }
import ./book { Book }
import ./plain_text { read_book }

// The JSON that's saved for a book that's written as a pasted outline would be.
pub fn as_saved(lines: [Str]) -> Text { json.encode(read_book(lines.join("\n"))) }

// Where the browser keeps a book. The page only reads the place that earlier releases used.
pub table SavedBy | area: TabStorageArea {
  this_release    | :unsent
  earlier_release | :local
}

// Loads the page on a book that was saved before.
pub fn open_saved(
  saved: Str,
  by: SavedBy = :this_release,
  has_touch_screen: Bool = false,
) -> BrowserTab {
  tab = open_blank_tab()
  if has_touch_screen { tab.add_touch_screen() }

  // A test can't reach this release's area until the page has been visited.
  tab.visit("/")
  tab.store(by.area, "book", saved, is_heard: false)
  tab.reload()
  tab
}

// Hands the book to a page that's already open, which saves most tests a second load.
pub fn open_outline(lines: [Str]) -> BrowserTab {
  tab = open_tab("/")
  save_in_another_tab(tab, as_saved(lines))
  tab
}

pub fn open_on_phone(lines: [Str], width: Int) -> BrowserTab {
  tab = open_saved(as_saved(lines), has_touch_screen: true)
  tab.resize(width, 740)
  tab
}

pub fn use_book_menu(tab: BrowserTab, item: Str) {
  tab.click("Book")
  tab.click(item)
}

pub fn paste_outline(tab: BrowserTab, text: Str) {
  use_book_menu(tab, "Paste or open an outline…")
  tab.paste(css("textarea"), text)
  tab.click("Use this outline")
}

// A tab that's asleep doesn't hear of the save.
pub fn save_in_another_tab(tab: BrowserTab, saved: Str, is_heard: Bool = true) {
  tab.store(SavedBy.this_release.area, "book", saved, is_heard: is_heard)
}

pub fn saved_book(tab: BrowserTab) -> Book {
  json.decode<Book>(tab.stored(SavedBy.this_release.area, "book") else panic("nothing is saved"))
}

// The number and title of each row in the outline.
pub fn titles(tab: BrowserTab) -> List<Text> { tab.texts(css(".section .title")) }

// The ideas that the outline flags as unexplained.
pub fn flagged(tab: BrowserTab) -> List<Text> {
  tab.texts(css(".section .unexplained")).map(chip => chip.replace(" (unexplained)", ""))
}

// The ideas that the selected section's row shows.
pub fn introduced(tab: BrowserTab) -> List<Text> { tab.texts(css(".selected .introduced")) }

pub fn relied_on(tab: BrowserTab) -> List<Text> {
  tab.texts(css(".selected .idea:not(.introduced)")).map(chip => chip.replace(" (unexplained)", ""))
}

// Opens a section by a click, as an author would.
pub fn choose(tab: BrowserTab, title: Str) { tab.click(css(".section .title", text: title)) }

// Opens the section with this id, unless it's open. A press on a row may begin a drag, which needs
// layout, so `choose` moves its test to Chromium. This keeps one that runs many times in the far
// quicker simulated browser. A pasted outline's ids count its sections from 1.
pub fn choose_by_key(tab: BrowserTab, id: Int) {
  title = css("#title-{id}")
  tab.focus(title)
  if tab.attribute(title, "aria-pressed") == "false" { tab.press("enter") }
}

// Each section's title, with "+" before what it introduces and "<" before what it relies on.
pub fn summary(book: Book) -> Text {
  lines = book.sections.map(section => {
    ideas = section.introduces.map(idea => " +{idea}") + section.relies_on.map(idea => " <{idea}")
    section.title + ideas.join("")
  })

  lines.join("; ")
}

pub fn show_screen(tab: BrowserTab, screen: Str) { tab.press_in(screen, "enter") }

pub fn add_idea(tab: BrowserTab, field: Str, idea: Str) {
  tab.type(field, idea)
  tab.press("enter")
}

// Three chapters that need each other in a circle.
pub const bends_and_hitches = """
  Bends
    Introduces: bend
    Relies on: hitch
  Loops
    Introduces: loop
    Relies on: bend
  Hitches
    Introduces: hitch
    Relies on: loop
  """

// Of bight's three introductions, the second is the first that explains it for The bowline.
pub const three_bights = """
  Rescue
    Relies on: bowline
  Lore (optional)
    Introduces: bight
  Bights
    Introduces: bight
  More bights
    Introduces: bight
  The bowline
    Introduces: bowline
    Relies on: bight
  """

// Its one problem is mended by introducing eye, or by renaming bight to that.
pub const splicing = """
  Rope
    Introduces: bight
  Splicing
    Relies on: eye
  """
