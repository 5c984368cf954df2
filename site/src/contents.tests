import ./outline { branch_end, is_optional }
import ./plain_text { read_book }
import ./reading { unexplained }
import ./sketches { Seeds, Topic, grow, sketch }

test "a note sets apart what only the optional reading needs" {
  sections = sketch(["A +x +y", "B <x", "  C ? <x <y", "D", "  E ? <y"])
  expect entries(sections).filter_map(entry => entry.note) == [
    "This chapter has no prerequisites.",
    "This chapter builds on x (1). Its optional reading also needs y (1).",
    "Only this chapter’s optional reading has prerequisites: y (1).",
  ]
}

test "a note passes over an introduction in optional reading, even for an optional chapter" {
  sections = sketch(["A", "  B ? +x +y", "  C +x", each("D <x <y", "D ? <x <y")])
  expect entries(sections)[3].note == "This chapter builds on x (1.2) and y (not yet explained)."
}

// Each chapter is torn out and read by itself, by someone who has chosen not to skip it.
test "a note's words cite just what the chapter lacks, in the right sentence" (seeds: Seeds) {
  sections = grow(seeds)
  for head, entry in entries(sections) {
    expect (entry.note is none) == (sections[head].depth > 0)
    words = entry.note else continue
    var chapter: List<Section> = copy sections[head..branch_end(sections, head)]
    chapter[0].is_marked_optional = false
    (main, extra) = words.cut_text("optional reading")
    for topic in Topic.all {
      lacks = unexplained(chapter).filter(use => use.idea == topic.name)
      expect words.split_text(" {topic.name} (").list().size - 1 == min(lacks.size, 1)
      if lacks.is_empty() { continue }
      sentence = if lacks.all(use => is_optional(chapter, use.at)) { extra else "" } else { main }
      expect sentence.contains(" {topic.name} ({where_to_look(sections[..head], topic.name)})")
    }
  }
}

fn where_to_look(earlier: [Section], idea: Str) -> Text {
  for at, number in numbers(earlier) {
    if earlier[at].introduces.has(idea) and not is_optional(earlier, at) { return number }
  }

  "not yet explained"
}

test "the contents are written as Markdown" {
  book = read_book("Python\n Classes (optional)\n  __init__\nCalls\n Relies on: *args")
  expect as_markdown(book).lines() == [
    "# Untitled book",
    "",
    "## 1 Python",
    "> This chapter has no prerequisites.",
    "- 1.1 Classes (optional)",
    `  - 1.1.1 \_\_init\_\_`,
    "",
    "## 2 Calls",
    `> This chapter builds on \*args (not yet explained).`,
  ]
}
