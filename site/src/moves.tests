import ./outline { ancestors }
import ./readers { FewSeeds, all_readers, met_unexplained }
import ./sketches { Seeds, grow, shape, sketch }

// Each place is written as "gap/depth".
fn safe_places(lines: [Str], head: Int) -> Text {
  safe = landings(sketch(lines), head).filter(landing => landing.is_safe())
  safe.map(landing => "{landing.move.gap}/{landing.move.depth}").join(" ")
}

test "a branch moves whole, in either direction" {
  sections = sketch(["A", "B", "  C", "D", "  E"])
  up = Move { from: 1, to: 3, gap: 0, depth: 0 }
  down = Move { from: 1, to: 3, gap: 4, depth: 1 }
  expect shape(up.applied_to(sections)) == ["B", "  C", "A", "D", "  E"]
  expect shape(down.applied_to(sections)) == ["A", "D", "  B", "    C", "  E"]
}

test "a section is safe between what it relies on and what relies on it" {
  expect safe_places(["A +x", "B", "C <x +y", "D <y"], 2) == "1/0 1/1 2/0 2/1"
}

test "an optional branch is no place for an introduction that others need" {
  expect safe_places(["A ?", "B +x", "C <x"], 1) == "0/0 1/0"
}

test "a section can't leave the optional branch that it relies on" {
  expect safe_places(["A ? +x", "  B <x"], 1) == "1/1"
}

test "a use that was already unexplained for everyone doesn't count against a place" {
  expect safe_places(["A <x", "B"], 0) == "0/0 2/0 2/1"
}

test "a listed use can go deeper into optional reading, but not out of any" {
  expect safe_places(["A ?", "  B ?", "    C <x", "    D ?"], 2) == "2/2 4/2 4/3"
}

test "an introduction can't leave its readers, unless they're sure to meet another" {
  expect safe_places(["A ?", "  B +x", "C ?", "D <x"], 1) == "0/0 1/0 1/1 3/0"
  expect safe_places(["A ? +x", "  B +x", "C ?", "D <x"], 1) == "0/0 1/0 1/1 3/0 3/1 4/0 4/1"
  expect safe_places(["A ?", "  B +x", "C ? +x", "D <x"], 1) == "0/0 1/0 1/1 3/0"
}

test "places are judged among more optional branches than there'd be time to try readers for" {
  lines: List<Str> = List.filled(60, "A ? +x")
  expect landings(sketch(lines + ["B <x"]), 60).count(landing => landing.is_safe()) == 61
}

test "mending one use doesn't make up for breaking another" {
  landing = judge(sketch(["A +x <y", "B +y <x"]), Move { from: 1, to: 2, gap: 0, depth: 0 })
  expect landing.breaks == [Use { at: 1, idea: "x" }]
  expect landing.mends == [Use { at: 0, idea: "y" }]
  expect not landing.is_safe()
}

fn parents(sections: [Section]) -> Map<Int, Int?> {
  var by_id = Map<Int, Int?>()
  for at, section in sections {
    by_id[section.id] = ancestors(sections, at).first().map(parent => sections[parent].id)
  }

  by_id
}

fn unexplained_by_id(sections: [Section]) -> List<(Int, Text)> {
  unexplained(sections).map(use => (sections[use.at].id, use.idea))
}

// Whether someone who skips nothing has met the idea by the end of the section with this id.
fn was_met(sections: [Section], use: (Int, Text)) -> Bool {
  (id, idea) = use
  at = sections.find_where(section => section.id == id) else panic("a move loses no section")
  sections[..at + 1].any(section => section.introduces.has(idea))
}

test "every landing keeps the other parents, and reports what it changes" (seeds: Seeds, pick: u8) {
  sections = grow(seeds)
  if sections.is_empty() { return }
  head = Int(pick) % sections.size
  for landing in landings(sections, head) {
    moved = landing.move.applied_to(sections)
    expect is_well_nested(moved)
    (old_parents, new_parents) = (parents(sections), parents(moved))
    expect old_parents.all((id, parent) => id == head or new_parents.get(id) == some(parent))

    // A generated section's id is its position before the move.
    (before, after) = (unexplained_by_id(sections), unexplained_by_id(moved))
    expect landing.breaks.map(use => (use.at, use.idea)) == after.filter(use => not before.has(use))
    expect landing.mends.map(use => (use.at, use.idea)) == before.filter(use => not after.has(use))
    put_first = landing.worsens.filter(use => landing.move.makes_premature(sections, use))
    expect put_first.map(use => (use.at, use.idea))
      == after.filter(use => before.has(use) and was_met(sections, use) and not was_met(moved, use))
  }
}

test "a place is safe just when no reader stumbles anew, and lists where they would" (
  seeds: FewSeeds,
) {
  sections = grow(seeds)
  for head in 0..sections.size {
    for landing in landings(sections, head) {
      moved = landing.move.applied_to(sections)
      var anew = Set<Use>()
      for skipped in all_readers(sections) {
        before = met_unexplained(sections, skipped)
        for use in met_unexplained(moved, skipped) {
          if not before.has(use) { anew.add(use) }
        }
      }

      expect landing.is_safe() == anew.is_empty()
      after = unexplained(moved).map(use => Use { ..use, at: moved[use.at].id })
      expect landing.worsens == after.filter(use => anew.has(use) and not landing.breaks.has(use))
    }
  }
}
