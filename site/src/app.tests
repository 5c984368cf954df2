import test_tabs { css, open_tab }
import ./steps { choose, open_on_phone, splicing }

with test_tabs

test "every screen fits a phone" {
  tab = open_tab("/")
  tab.resize(360, 740)
  for screen in Screen.all {
    tab.click(screen.label)
    expect not tab.overflows_horizontally(css("html"))
  }
}

test "on a touch screen, each label in the top bar shows whole on every screen" {
  tab = open_on_phone([splicing], each(360, 390))
  for screen in Screen.all {
    tab.tap(screen.label)
    expect tab.texts(css(".top-bar button")).filter(label => label != "")
      == ["Outline", "Ideas", "Contents", "Book"]
    expect tab.is_visible("Undo") and tab.is_visible("Redo")
    expect not tab.overflows_horizontally(css("html, .top-bar, [role=tablist], .top-bar button"))
    buttons = tab.bounding_boxes(css(".top-bar button"))
    for at in 1..buttons.size { expect not buttons[at].overlaps(buttons[at - 1]) }
    for button in buttons { expect button.height >= 44 }
  }
}

test "on every screen, whatever has a tip for the pointer has one for the keys" {
  tab = open_tab("/")
  choose(tab, "1.2 Water and salt")
  reachable = `:is(button, [tabindex="0"])[data-tip]`
  for screen in Screen.all {
    tab.click(screen.label)
    expect tab.count(css(reachable)) > 0
    expect tab.count(css("[data-tip]:not({reachable}, {reachable} *)")) == 0
  }
}

test "on a phone, the editor covers neither its section nor the landing places" {
  tab = open_tab("/")
  tab.resize(360, 740)
  choose(tab, "5.2 Flat loaves")
  expect not tab.bounding_box(css(".selected")).overlaps(tab.bounding_box(css("aside")))
  tab.click("Show places")
  expect not tab.is_visible(css("aside"))
}

test "the count of problems leads from the editor back to their list" {
  tab = open_tab("/")
  choose(tab, "1.1 Flour")
  tab.click("3 to mend")
  expect tab.is_focused(css("#problems"))
}

test "Escape closes a section only on the outline, where its title can take the focus" {
  tab = open_tab("/")
  choose(tab, "1.1 Flour")
  tab.click(each("Ideas", "Contents"))
  tab.press("escape")
  tab.click("Outline")
  expect tab.is_visible(css(".editor"))
  tab.press("escape")
  expect not tab.is_visible(css(".editor")) and tab.is_focused(css(".title", text: "1.1 Flour"))
}

test "the page survives random use" {
  set_time_limit(120s)
  open_tab("/").run_random_steps(80)
}
