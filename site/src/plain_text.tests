import ./sketches { shape }

test "indentation nests sections, however uneven it is" {
  book = read_book("  A\r\n\n\t\tB\n    - C\nD\n * E")
  expect shape(book.sections) == ["A", "  B", "  C", "D", "  E"]
}

test "Markdown's headings nest, and lists go under them" {
  book = read_book("# A\n### B\n- C\n## D\n# #1 rule")
  expect shape(book.sections) == ["A", "  B", "    C", "  D", "#1 rule"]
}

test "a title, ideas and optional marks are read" {
  book = read_book(
    "Title: Knots\nRope: a primer (optional)\n Introduces: bight, lay\n relies on: Lay\nIntroduces: fid"
  )
  [section] = book.sections else panic("there should be one section")
  expect book.title == "Knots" and section.title == "Rope: a primer" and section.is_marked_optional
  expect section.introduces == ["bight", "lay", "fid"] and section.relies_on == ["lay"]
}

test "a no-break space after the optional mark doesn't hide it" {
  [section] = read_book("History (optional)\u{a0}").sections else panic("there should be one")
  expect section.title == "History" and section.is_marked_optional
}

test "ideas with no section above them aren't dropped" {
  expect shape(read_book("Introduces: x").sections) == ["Introduces: x"]
}

test "any text can be read" (text: Text) {
  expect read_book(text).sections.size <= text.lines().size
}
