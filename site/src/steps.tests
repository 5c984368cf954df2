// Steps and questions that the page tests share.
import json
import test_tabs { BrowserTab, css, open_blank_tab }
import ./book { Book }
import ./plain_text { read_book }

// Opens the page on a book that's written as a pasted outline would be.
pub fn open_outline(lines: [Str]) -> BrowserTab {
  tab = open_blank_tab()
  tab.store(:local, "book", json.encode(read_book(lines.join("\n"))))
  tab.visit("/")
  tab
}

// The number and title of each row in the outline.
pub fn titles(tab: BrowserTab) -> List<Text> { tab.texts(css(".section .title")) }

// The ideas that the outline flags as unexplained.
pub fn flagged(tab: BrowserTab) -> List<Text> {
  tab.texts(css(".section .unexplained")).map(chip => chip.replace(" (unexplained)", ""))
}

pub fn choose(tab: BrowserTab, title: Str) { tab.click(css(".section .title", text: title)) }

pub type Pointer = mouse | finger

pub fn press_with(tab: BrowserTab, pointer: Pointer, target: Str) {
  if pointer == :mouse { tab.click(target) } else { tab.tap(target) }
}

// Each section's title, with "+" before what it introduces and "<" before what it relies on.
pub fn summary(book: Book) -> Text {
  lines = book.sections.map(section => {
    ideas = section.introduces.map(idea => " +{idea}") + section.relies_on.map(idea => " <{idea}")
    section.title + ideas.join("")
  })

  lines.join("; ")
}

// The book as it's saved, whether or not it has changed since `open_outline`.
pub fn saved_book(tab: BrowserTab) -> Book {
  json.decode<Book>(tab.stored(:unsent, "book") else tab.stored(:local, "book") else "")
}

pub fn add_idea(tab: BrowserTab, field: Str, idea: Str) {
  tab.type(field, idea)
  tab.press("enter")
}

// Three chapters that need each other in a circle.
pub const bends_and_hitches = """
  Bends
    Introduces: bend
    Relies on: hitch
  Loops
    Introduces: loop
    Relies on: bend
  Hitches
    Introduces: hitch
    Relies on: loop
  """
