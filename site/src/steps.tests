// Steps and questions that the page tests share.
import test_tabs { BrowserTab, css }

// The number and title of each row in the outline.
pub fn titles(tab: BrowserTab) -> List<Text> { tab.texts(css(".section .title")) }

// The ideas that the outline flags as unexplained.
pub fn flagged(tab: BrowserTab) -> List<Text> {
  tab.texts(css(".section .unexplained")).map(chip => chip.replace(" (unexplained)", ""))
}

pub fn choose(tab: BrowserTab, title: Str) { tab.click(css(".section .title", text: title)) }

pub fn add_idea(tab: BrowserTab, field: Str, idea: Str) {
  tab.type(field, idea)
  tab.press("enter")
}
