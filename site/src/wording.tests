import ./moves { judge, landings }
import ./outline { numbers }
import ./sketches { Seeds, grow, sketch }

// Where a section is, going by its number: 2.3 is after 2.2, and 2.1 is first inside 2.
fn whereabouts(sections: [Section], at: Int) -> Text {
  numbered = numbers(sections)
  if numbered[at] == "1" { return "at the start of the book" }

  var path = numbered[at].split('.').list().filter_map(part => part.to_int())
  last = path.pop() else panic("a number has a last part")
  if last > 1 { path.push(last - 1) }
  neighbor = numbered.find(path.map(part => "{part}").join(".")) else panic("no number is skipped")
  "{if last > 1 { "after" } else { "first inside" }} {quoted(sections[neighbor])}"
}

test "a section ends up where the place's name said that it would" (seeds: Seeds, pick: u8) {
  sections = grow(seeds)
  if sections.is_empty() { return }
  head = Int(pick) % sections.size
  for landing in landings(sections, head) {
    moved = landing.move.applied_to(sections)
    at = moved.find_where(section => section.id == head) else panic("a move loses no section")
    expect place_name(sections, landing.move) == whereabouts(moved, at)
  }
}

// The optional sections around the one with this id, from the outermost. 2.3.1 is inside 2 and 2.3.
fn optional_above(sections: [Section], id: Int) -> List<Text> {
  numbered = numbers(sections)
  at = sections.find_where(section => section.id == id) else panic("a move loses no section")
  var titles = List<Text>()
  for head, section in sections {
    if section.is_marked_optional and numbered[at].starts_with("{numbered[head]}.") {
      titles.push(section.title)
    }
  }

  titles
}

test "a move names the outermost optional branches that it leaves and joins" (
  seeds: Seeds,
  pick: u8,
) {
  sections = grow(seeds)
  if sections.is_empty() { return }
  head = Int(pick) % sections.size
  for landing in landings(sections, head) {
    before = optional_above(sections, head)
    after = optional_above(landing.move.applied_to(sections), head)
    var expected = List<Text>()
    if before.first_where(title => not after.has(title)) is some(left) {
      expected.push("This takes it out of “{left}”, which is optional.")
    }

    if after.first_where(title => not before.has(title)) is some(joined) {
      expected.push("This puts it inside “{joined}”, which is optional.")
    }

    expect optional_changes(sections, landing.move) == expected
  }
}

test "a warning names a listed use that's made worse, beside one that's new" {
  sections = sketch(["A ? +x", "  B <x <y <z"])
  expect consequence(sections, judge(sections, Move { from: 1, to: 2, gap: 1, depth: 0 }))
    == "“B” would use x unexplained. “B” would use y unexplained for new readers (and 1 more like it)."
}
