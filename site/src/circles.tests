import random
import ./book { distinct }
import ./reading { introductions, unexplained }
import ./sketches { sketch }

// The circle of the first problem, as its ideas and the sections that they come from.
fn first_circle(lines: [Str]) -> Text? {
  sections = sketch(lines)
  circle = try Needs(sections).circle_from(unexplained(sections)[0])
  circle.map(need => "{need.idea} {sections[need.source].title}").join(", ")
}

test "the shortest circle is found, though a longer one has an earlier section" {
  expect first_circle(["A +a <d", "B +b <c", "C +c <a", "D +d <b <c"]) == "d D, c C, a A"
}

test "a tie goes to the earliest section at each step, and then to its first idea" {
  expect first_circle(["A +a <d", "B +b +e <a", "C +c <a", "D +d <c <e <b"]) == "d D, e B, a A"
  expect first_circle(["A +a <f", "B +b <e", "C +c <d", "D +d <a", "E +e <a", "F +f <c <b"])
    == "f F, b B, e E, a A"
}

test "an idea with several introductions never counts" {
  expect first_circle(["A +a <b", "B +b <a"]) == "b B, a A"
  expect first_circle(["A +a <b", "B +b <a", each("C +a", "C +b", "C ? +a")]) is none
}

test "a late introduction that only leads into a circle isn't part of it" {
  expect first_circle(["A <b", "B +b <c", "C +c <b"]) is none
}

test "a problem with optional reading isn't a late introduction, even in a circle" {
  sections = sketch(["A ? +a <b", "B +b <a"])
  expect Needs(sections).circle_from(Use { at: 1, idea: "a" }) is none
}

// Tries every path that visits no section twice, with each section's ideas in order.
fn all_circles(sections: [Section], path: [Need]) -> List<List<Need>> {
  user = path[path.size - 1].source
  if user == path[0].user { return [path] }

  var found = List<List<Need>>()
  for idea in sections[user].relies_on {
    [source] = introductions(sections, idea) else continue
    if path.any(need => need.source == source) { continue }
    found.append(all_circles(sections, path + [Need { user, idea, source }]))
  }

  found
}

// Generated books seldom have a long circle, so here each section has ideas of its own.
fn tangle(seed: u16) -> List<Section> {
  var rng = random.new(seed)
  List.filled_by(7, id => Section {
    id,
    title: "S{id}",
    introduces: distinct(["{2 * id}", "{2 * id + 1}", "{rng.below(60)}"]),
    relies_on: distinct(List.filled_by(rng.below(4), _ => "{rng.below(15)}")),
  })
}

test "a late introduction's circle is the best of all that there are" (seed: u16) {
  sections = tangle(seed)
  for use in unexplained(sections) {
    var best: List<Need>? = none
    if introductions(sections, use.idea) is [source] {
      circles = all_circles(sections, [Need { user: use.at, idea: use.idea, source }])
      best = circles.sorted_by(circle => (circle.size, circle.map(need => need.source))).first()
    }

    expect Needs(sections).circle_from(use) == best
  }
}
