import ./outline { ancestors }
import ./sketches { Seeds, grow, sketch }

fn described(sections: [Section], uses: [Use]) -> List<Text> {
  uses.map(use => "{sections[use.at].title} {use.idea}")
}

fn surprises(lines: [Str]) -> List<Text> {
  sections = sketch(lines)
  described(sections, unexplained(sections))
}

test "an idea has to be introduced by the time that it's used" {
  expect surprises([]).is_empty()
  expect surprises(["A +x", "B <x"]).is_empty()
  expect surprises(["A +x <x"]).is_empty()
  expect surprises(["A <x", "  B +x", "C <x <y"]) == ["A x", "C y"]
}

test "optional reading explains things only within its own branch" {
  expect surprises(["A ?", "  B +x", "  C <x", "D <x", "E ? <x"]) == ["D x", "E x"]
  expect surprises(["A ? +x", "  B ? +y <x", "  C <y"]) == ["C y"]
  expect surprises(["A +x", "B ? +x <x", "C <x"]).is_empty()
}

test "a chapter needs all that it doesn't explain in time itself" {
  sections = sketch([
    "Before +outside +again",
    "Chapter +own",
    "  A +again <own <outside <late",
    "  B ? +aside",
    "  C +late <again <aside",
    "After <other",
  ])
  expect described(sections, needs(sections, 1)) == ["A outside", "A late", "C aside"]
}

// This reader skips every optional branch that they can, on their way to `user`.
fn has_hastiest_reader_met(sections: [Section], user: Int, idea: Idea) -> Bool {
  on_the_way = ancestors(sections, user) + [user]
  var at = 0
  while at <= user {
    if sections[at].is_marked_optional and not on_the_way.has(at) {
      at = branch_end(sections, at)
    } else if sections[at].introduces.has(idea) {
      return true
    } else {
      at += 1
    }
  }

  false
}

test "the unexplained uses are what the hastiest reader trips over, in order" (seeds: Seeds) {
  sections = grow(seeds)
  var expected = List<Use>()
  for at, section in sections {
    for idea in section.relies_on {
      if not has_hastiest_reader_met(sections, at, idea) { expected.push(Use { at, idea }) }
    }
  }

  expect unexplained(sections) == expected
}
