import test_tabs { BrowserTab, css, open_tab }
import ./steps { choose }

with test_tabs

// The numbers of the rows beside the two ends of each matching arc, as it's laid out.
fn arcs(tab: BrowserTab, selector: Str) -> List<Text> {
  (rows, numbers) = (tab.bounding_boxes(css(".section")), tab.texts(css(".section-number")))
  tab.bounding_boxes(css(selector)).map(arc => {
    ends = [arc.y, arc.y + arc.height].map(y => rows.count(row => row.y < y) - 1)
    "{numbers[ends[0]]} to {numbers[ends[1]]}"
  })
}

test "threads join the selected section to what it relies on, and to what relies on it" {
  tab = open_tab("/")
  expect arcs(tab, ".broken") == ["1.2 to 3.1", "2.3.1 to 4.1"]
  expect arcs(tab, ".backward") == ["1.2 to 3.1"]
  choose(tab, "3.2 Mixing")
  expect arcs(tab, ".taut") == ["1.3 to 3.2", "2.2 to 3.2", "3.2 to 3.3"]
}

test "a folded chapter gathers its sections' threads" {
  tab = open_tab("/")
  tab.click("Fold all")
  expect arcs(tab, ".broken") == ["1 to 3", "2 to 4"]
  expect arcs(tab, ".thread:not(.broken)")
    == ["1 to 2", "1 to 3", "2 to 3", "3 to 4", "2 to 5", "3 to 5", "4 to 5"]
}
