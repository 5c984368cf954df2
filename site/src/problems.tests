import ./reading { unexplained }
import ./sketches { Seeds, grow, shape, sketch }

test "if the introduction can't come earlier, the use goes later" {
  sections = sketch(["A <x", "B +y", "C <y +x"])
  :move(landing) = remedy_for(sections, Use { at: 0, idea: "x" }) else panic("it should be a move")
  expect shape(landing.move.applied_to(sections)) == ["B", "C", "A"]
}

test "no move is offered for sections that rely on each other" {
  expect remedy_for(sketch(["A <x +y", "B <y +x"]), Use { at: 0, idea: "x" }) == :introduce_here
}

test "every remedy mends its problem, and adds no other" (seeds: Seeds) {
  sections = grow(seeds)
  before = unexplained(sections)
  for use in before {
    var mended = copy sections
    match remedy_for(sections, use) {
      :move(landing) => mended = landing.move.applied_to(sections)
      :make_required(head) => mended[head].is_marked_optional = false
      :introduce_here => mended[use.at].introduces.push(use.idea)
    }

    // A generated section's id is its position before the change.
    after = unexplained(mended).map(left => Use { ..left, at: mended[left.at].id })
    expect after.all(left => left != use and before.has(left))
  }
}
