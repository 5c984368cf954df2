import ./group_moves { GroupMove, outermost_branches }
import ./readers { FewSeeds, met_anew }
import ./sketches { group_move, grow, sketch }

// Takes the branches at these heads to the start of the book.
fn surprise_at_start(lines: [Str], heads: [Int]) -> Use? {
  sections = sketch(lines)
  branches = outermost_branches(sections, Set.of(heads))
  GroupMove { branches, side: :before, anchor: 0 }.applied_to(sections).first_new_surprise(sections)
}

test "a listed use can't pass its optional introduction, but the two can move together" {
  lines: List<Str> = ["A", "B ? +x", "C <x"]
  expect surprise_at_start(lines, [2]) == Use { at: 2, idea: "x" }
  expect surprise_at_start(lines, [1, 2]) is none
}

test "a use can't pass one optional introduction, though another comes with it" {
  expect surprise_at_start(["A ? +x", "B ? +x", "C <x"], [1, 2]) == Use { at: 2, idea: "x" }
  expect surprise_at_start(["A ? +x", "B ?", "  C +x", "D <x"], [2, 3]) is none
}

test "a use that's unexplained for everyone can move, but not out of optional reading" {
  expect surprise_at_start(["A", "B ?", "  C <x"], [1]) is none
  expect surprise_at_start(["A", "B ?", "  C <x"], [2]) == Use { at: 2, idea: "x" }
}

test "the use that's found is the first on which any reader stumbles anew" (seeds: FewSeeds) {
  sections = grow(seeds)
  for seed in 0..20 {
    moved = (group_move(sections, u16(seed)) else return).applied_to(sections)
    anew = met_anew(sections, moved.sections)
    found = moved.first_new_surprise(sections)
    expect (found is none) == anew.is_empty()
    expect found == moved.unexplained_uses().first_where(use => anew.has(use))
  }
}
