import test_tabs { BrowserTab, css, open_tab, role }
import ./steps { flagged, titles }

with test_tabs

fn pick(tab: BrowserTab, item: Str) {
  tab.click("Book")
  tab.click(item)
}

fn open_file(tab: BrowserTab, name: Str, contents: [u8]) {
  tab.add_file(name, "application/json", contents)
  tab.type(css("input[type=file]"), name)
}

test "each screen of an empty book says what will go there" {
  tab = open_tab("/")
  pick(tab, "Start an empty book")
  expect tab.has_text(css("main"), "no chapters yet")
  tab.click("Ideas")
  expect tab.has_text(css("main"), "will appear here")
  tab.click("Contents")
  expect tab.has_text(css("main"), "will be listed here")
}

test "a pasted outline replaces the author's work only if she agrees" {
  tab = open_tab("/")
  tab.type("Book title", "Mine")
  tab.click("Fold all")
  pick(tab, "Paste or open an outline…")
  tab.paste(css("textarea"), "Rope\n  Loops\n  Relies on: bight")
  tab.click("Use this outline")
  tab.click("Keep it")
  expect (tab.stored(:local, "book") else "").contains("Mine")
  tab.click("Use this outline")
  tab.click("Replace it")
  expect titles(tab) == ["1 Rope", "1.1 Loops"] and flagged(tab) == ["bight"]
  tab.click("Undo")
  expect tab.value("Book title") == "Mine"
}

test "a downloaded copy opens in another browser, and other files are refused" {
  home = open_tab("/")
  home.click("Introduce crumb in 5.1")
  pick(home, "Download a copy")
  download = home.downloads()[0]
  away = open_tab("/", browser: "laptop")
  pick(away, "Paste or open an outline…")
  open_file(away, "other.json", `{"name":"Not a book"}`.bytes)
  expect away.has_text(role(:alert), "isn’t a book")
  open_file(away, download.name, download.body)
  expect away.texts(css(".section")) == home.texts(css(".section"))
}
