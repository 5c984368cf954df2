// Follows "A first outline" in README.md, which gives both the outline and what the page says.
import test_tabs { css, open_tab }
import ./steps { paste_outline, titles }

with test_tabs

const readme: Str = embed "../../README.md"

test "the README's example works as it's shown" {
  outline = readme.split_text("```\n").list()[1]
  [problem, report, note] = readme.lines().filter_map(line => "{try line.strip_prefix("> ")}")
    else panic("the example quotes the page three times")

  tab = open_tab("/")
  paste_outline(tab, outline)
  expect tab.texts(css(".problems p")) == [problem]

  tab.click("Move The bowline")
  expect tab.is_visible("Not safe: at the start of the book")
  tab.click("Safe: after “Rope”")
  expect tab.has_text(css(".toast"), report)
  expect titles(tab) == ["1 Rope", "2 The bowline", "3 Rescue"]

  tab.click("Contents")
  expect tab.texts(css(".note"))[2] == note
}
