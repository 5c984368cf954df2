import test_tabs { BrowserTab, css, open_tab }
import ./steps { choose, open_outline, three_bights }

with test_tabs

// The numbers of the rows beside the two ends of each matching arc, as it's laid out.
fn arcs(tab: BrowserTab, selector: Str) -> List<Text> {
  (rows, numbers) = (tab.bounding_boxes(css(".section")), tab.texts(css(".section-number")))
  tab.bounding_boxes(css(selector)).map(arc => {
    ends = [arc.y, arc.y + arc.height].map(y => rows.count(row => row.y < y) - 1)
    "{numbers[ends[0]]} to {numbers[ends[1]]}"
  })
}

test "threads join the selected section to what it relies on, and to what relies on it" {
  tab = open_tab("/")
  expect arcs(tab, ".broken") == ["1.2 to 3.1", "2.3.1 to 4.1"]
  expect arcs(tab, ".backward") == ["1.2 to 3.1"]
  choose(tab, "3.2 Mixing")
  expect arcs(tab, ".taut") == ["1.3 to 3.2", "2.2 to 3.2", "3.2 to 3.3"]
}

test "a use has one thread, from the first introduction that explains it" {
  expect arcs(open_outline([three_bights]), ".thread:not(.broken)") == ["3 to 5"]
}

test "a folded chapter gathers its sections' threads" {
  tab = open_tab("/")
  tab.click("Fold all")
  expect arcs(tab, ".broken") == ["1 to 3", "2 to 4"]
  expect arcs(tab, ".thread:not(.broken)")
    == ["1 to 2", "1 to 3", "2 to 3", "3 to 4", "2 to 5", "3 to 5", "4 to 5"]
}

// Each chapter relies on the one before it, and chapter 39 on chapter 40 as well.
fn forty_chapters() -> List<Text> {
  List.filled_by(40, at => {
    relied_on = if at == 0 { "" } else if at == 38 { "idea 38, idea 40" } else { "idea {at}" }
    "Chapter\nIntroduces: idea {at + 1}\nRelies on: {relied_on}"
  })
}

fn solid_and_dashed(tab: BrowserTab) -> (Int, Int) {
  (tab.count(css(".thread:not(.broken)")), tab.count(css(".thread.broken")))
}

test "past 40 rows, only the dashed threads and the selected or carried branch's are drawn" {
  tab = open_outline([forty_chapters().join("\n")])
  hint = "select a section to see its solid ones"
  expect solid_and_dashed(tab) == (39, 1) and not tab.has_text(css("#problems"), hint)
  tab.click("Add a chapter")
  expect solid_and_dashed(tab) == (0, 1)
  choose(tab, "20 Chapter")
  expect arcs(tab, ".thread") == ["19 to 20", "20 to 21", "39 to 40"]
  tab.click(css("#grip-5"))
  expect arcs(tab, ".thread") == ["4 to 5", "5 to 6", "39 to 40"]
  tab.press("escape")
  tab.click("Close")
  expect solid_and_dashed(tab) == (0, 1) and tab.has_text(css("#problems"), hint)
}

test "rows that are folded away don't crowd the margin, and a thread within a branch isn't its own" {
  tab = open_outline([
    forty_chapters()[..38].join("\n"),
    "Last",
    " A",
    "Introduces: x",
    " B",
    "Relies on: x, idea 1",
  ])
  choose(tab, "39 Last")
  expect solid_and_dashed(tab) == (1, 0)
  tab.click("Fold all")
  expect solid_and_dashed(tab) == (38, 0)
}
