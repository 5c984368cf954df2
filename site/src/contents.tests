import ./plain_text { read_book }
import ./sketches { sketch }

test "a note sets apart what only the optional reading needs" {
  sections = sketch(["A +x +y", "B <x", "  C ? <x <y", "D", "  E ? <y"])
  expect entries(sections).filter_map(entry => entry.note) == [
    "This chapter has no prerequisites.",
    "This chapter builds on x (1). Its optional reading also needs y (1).",
    "Only this chapter’s optional reading has prerequisites: y (1).",
  ]
}

test "the contents are written as Markdown" {
  book = read_book("Python\n Classes (optional)\n  __init__\nCalls\n Relies on: *args")
  expect as_markdown(book).lines() == [
    "# Untitled book",
    "",
    "## 1 Python",
    "> This chapter has no prerequisites.",
    "- 1.1 Classes (optional)",
    `  - 1.1.1 \_\_init\_\_`,
    "",
    "## 2 Calls",
    `> This chapter builds on \*args (not yet explained).`,
  ]
}
