import ./sketches { Seeds, grow, sketch }

fn example() -> List<Section> { sketch(["A", "  B ?", "    C", "  D", "E", "  F"]) }

test "sections are numbered within their parents" {
  expect numbers(example()) == ["1", "1.1", "1.1.1", "1.2", "2", "2.1"]
  expect numbers([]).is_empty()
}

test "a branch ends at the next section that's no deeper" {
  expect [0, 1, 2, 3, 4, 5].map(at => branch_end(example(), at)) == [4, 3, 3, 4, 6, 6]
}

test "a mark makes its whole branch optional, and nothing else" {
  expect [0, 1, 2, 3, 4, 5].filter(at => is_optional(example(), at)) == [1, 2]
}

test "an outline can't skip a level" {
  expect is_well_nested(example()) and is_well_nested([])
  expect not is_well_nested(sketch(["  A"]))
  expect not is_well_nested(sketch(["A", "    B"]))
}

test "a section's ancestors are the branches that it's in" (seeds: Seeds) {
  sections = grow(seeds)
  for at in 0..sections.size {
    for head in 0..sections.size {
      expect ancestors(sections, at).has(head) == (head < at < branch_end(sections, head))
    }
  }
}
