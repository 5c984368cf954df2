import json
import random
import ./outline { deepest_at, numbers }
import ./plans { Way, propose }
import ./readers { met_anew }
import ./reading { introductions, unexplained }
import ./sketches { shape, sketch }

fn book_of(sections: [Section]) -> Book {
  json.decode<Book>("\{\"sections\":{json.encode(sections)}}")
}

// The outline after a plan for the first problem.
fn after_plan(lines: [Str], way: Way) -> List<Text> {
  book = book_of(sketch(lines))
  problem = unexplained(book.sections)[0]
  source = introductions(book.sections, problem.idea)[0]
  :offered(plan) = propose(book.sections, problem, source, way) else panic("it should be offered")
  shape(removing_headings(book, plan.move).book.sections)
}

test "a heading goes with the parents that it leaves empty, and one that was empty stays" {
  expect after_plan(["A <x", "B", "  C ?", "    D +x", "E"], :earlier) == ["D", "A", "E"]
  expect after_plan(["A <x", "B", "  C ?", "    D +x", "  E"], :earlier) == ["D", "A", "B", "  E"]
}

test "a heading that the branches land in isn't empty" {
  expect after_plan(["A", "  B", "    C <x", "  D +x"], :later) == ["A", "  D", "  C"]
}

// A heading that lists an idea stays, whatever the rest of the book does with that idea.
test "a heading that introduces an idea stays, and so does its parent" {
  expect after_plan(["A <x", "B", "  C +y", "    D +x", "E <y"], :earlier)
    == ["D", "A", "B", "  C", "E"]
}

test "an optional heading that introduces an idea stays" {
  expect after_plan(["A <x", "B ? +y", "  C +x", "D <y"], :earlier) == ["C", "A", "B", "D"]
  expect after_plan(["A <x", "B ? +y", "C ? +y", "  D +x", "E <y"], :earlier)
    == ["D", "A", "B", "C", "E"]
}

test "a heading that introduces the same idea as its parent stays" {
  expect after_plan(["A <x", "B ? +y", "  C +y", "    D +x", "E <y"], :earlier)
    == ["D", "A", "B", "  C", "E"]
}

test "a heading that lists an idea stays, whether it introduces it, relies on it or both" {
  expect after_plan(
    ["A <x +z", each("B +y", "B <z", "B +y <y", "B +z"), "  C +x", "D <z"],
    :earlier,
  ) == ["C", "A", "B", "D"]
}

test "a heading that relies on an idea stays, inside one that introduces it" {
  expect after_plan(["A <x", "B +y", "  C <y", "    D +x"], :earlier) == ["D", "A", "B", "  C"]
}

test "two headings that introduce the same idea both stay" {
  expect after_plan(["A <x", "B +y", "  C +z", "D +y", "  E +x <z", "F <y"], :earlier)
    == ["C", "E", "A", "B", "D", "F"]
}

test "the problem's own section stays, and so do its introductions, since each lists an idea" {
  expect after_plan(["A <x", "  B +x"], :earlier) == ["B", "A"]
  expect after_plan(["A <x +y", "B +x", "  C <y"], :later) == ["B", "A", "C"]
  expect after_plan(["A <x <z +y", "B +z", "  C <y", "D +x"], :later) == ["B", "D", "A", "C"]
}

// The rest is a model of "Empty headings" in README.md. Rule 1 is tried for every reader.
fn is_a_parent(sections: [Section], id: Int) -> Bool {
  numbered = numbers(sections)
  at = sections.find_where(section => section.id == id) else panic("it's in the book")
  numbered.has("{numbered[at]}.1")
}

fn model_removal(before: [Section], moved: [Section]) -> List<Section> {
  var left = moved.list()
  loop {
    gone = left.last_where(
      heading => is_a_parent(before, heading.id)
        and not is_a_parent(left, heading.id)
        and heading.introduces + heading.relies_on == []
    )?.id else return left
    left.retain(section => section.id != gone)
  }
}

// Most of these headings have a single section inside, and they share a few ideas.
fn thin_book(seed: u16) -> Book {
  var rng = random.new(seed), sections = List<Section>()
  for at in 0..9 {
    sections.push(Section {
      id: 100 - at,
      title: "S{at}",
      depth: if rng.below(5) < 3 { deepest_at(sections, at) } else { min(at, rng.below(2)) },
      is_marked_optional: rng.below(4) == 0,
      introduces: [rng.below(6)].filter(n => n < 4).map(n => "{n}"),
      relies_on: [rng.below(7)].filter(n => n < 4).map(n => "{n}"),
    })
  }

  book_of(sections)
}

fn compare_with_model(book: Book, move: GroupMove, problem: Use) {
  (before, moved) = (book.sections, move.applied_to(book.sections).sections)
  kept = keeping_headings(book, move)
  expect kept.book.sections == moved and kept.removed_ids.is_empty()

  outcome = removing_headings(book, move)
  after = outcome.book.sections
  expect after == model_removal(before, moved)
  expect after == moved.filter(section => not outcome.removed_ids.has(section.id))
  expect after.size + outcome.removed_ids.size == before.size
  for at, section in before {
    expect not (move.carries(at) and outcome.removed_ids.has(section.id))
  }

  expect met_anew(before, after).is_empty()
  arrival = outcome.book.position(before[problem.at].id) else panic("the problem's section stays")
  expect not unexplained(after).has(Use { ..problem, at: arrival })
}

test "a plan removes all the headings that it leaves with no sections and no ideas" (seed: u16) {
  book = thin_book(seed)
  for problem in unexplained(book.sections) {
    source = introductions(book.sections, problem.idea).first() else continue
    if source < problem.at { continue }
    for way in Way.all {
      :offered(plan) = propose(book.sections, problem, source, way) else continue
      compare_with_model(book, plan.move, problem)
    }
  }
}
