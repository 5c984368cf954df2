import ./outline { branch_end }
import ./reading { unexplained }
import ./sketches { Seeds, grow, sketch }

test "each prerequisite is listed once, with where it's explained" {
  sections = sketch([
    "Aside ? +x +hidden",
    "Basics +x +y",
    "Chapter ? <x",
    "  Extra ? <x <y",
    "  Main +own <own <hidden <late",
    "Later +late",
  ])
  expect prerequisites(sections, 2) == [
    Prerequisite { idea: "x", source: 1, is_only_for_optional_parts: false },
    Prerequisite { idea: "y", source: 1, is_only_for_optional_parts: true },
    Prerequisite { idea: "hidden", source: none, is_only_for_optional_parts: false },
    Prerequisite { idea: "late", source: none, is_only_for_optional_parts: false },
  ]
}

test "the prerequisites with no source are just the branch's unexplained ideas" (seeds: Seeds) {
  sections = grow(seeds)
  for head in 0..sections.size {
    inside = unexplained(sections).filter(use => head <= use.at < branch_end(sections, head))
    missing = prerequisites(sections, head).filter(listed => listed.source is none)
    expect missing.map(listed => listed.idea) == ideas_of(inside)
  }
}
