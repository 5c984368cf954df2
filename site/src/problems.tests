import ./reading { unexplained }
import ./sketches { Seeds, grow, shape, sketch }

test "if the introduction can't come earlier, the use goes later" {
  sections = sketch(["A <x", "B +y", "C <y +x"])
  :move(landing) = remedy_for(sections, Use { at: 0, idea: "x" }) else panic("it should be a move")
  expect shape(landing.move.applied_to(sections)) == ["B", "C", "A"]
}

test "no move is offered for sections that rely on each other" {
  expect remedy_for(sketch(["A <x +y", "B <y +x"]), Use { at: 0, idea: "x" }) == :introduce_here
}

// The outline after its first problem's button, which has to be a move.
fn after_button(lines: [Str]) -> List<Text> {
  sections = sketch(lines)
  :move(landing) = remedy_for(sections, unexplained(sections)[0]) else panic("it should be a move")
  shape(landing.move.applied_to(sections))
}

test "an introduction stops just before the outermost optional branch that it isn't in" {
  expect after_button(["A", "  B ?", "    C ?", "      D <x", "E +x"])
    == ["A", "  E", "  B", "    C", "      D"]
  expect after_button(["A ?", "  B ?", "    C <x", "  D +x"]) == ["A", "  D", "  B", "    C"]
  expect after_button(["A ?", "  B <x", "C ?", "  D +x"]) == ["D", "A", "  B", "C"]
}

test "a button still moves a section within the optional branch that it's in" {
  expect after_button(["A ?", "  B <x", "  C +x"]) == ["A", "  C", "  B"]
  expect after_button(["A ?", "  B <x", "  C +y", "  D <y +x"]) == ["A", "  C", "  D", "  B"]
}

test "if the introduction can't go before an optional branch, the use may leave it" {
  expect after_button(["A ?", "  B <x", "C +y", "D <y +x"]) == ["A", "C", "D", "B"]
}

test "no move is offered that would show another problem to new readers" {
  sections = sketch(["A <x", "B ?", "  C +x <y"])
  expect remedy_for(sections, Use { at: 0, idea: "x" }) == :introduce_here
}

test "every remedy mends its problem, and adds no other" (seeds: Seeds) {
  sections = grow(seeds)
  before = unexplained(sections)
  for use in before {
    var mended = copy sections
    match remedy_for(sections, use) {
      :move(landing) => mended = landing.move.applied_to(sections)
      :make_required(head) => mended[head].is_marked_optional = false
      :introduce_here => mended[use.at].introduces.push(use.idea)
    }

    // A generated section's id is its position before the change.
    after = unexplained(mended).map(left => Use { ..left, at: mended[left.at].id })
    expect after.all(left => left != use and before.has(left))
  }
}
