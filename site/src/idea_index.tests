import ./plain_text { read_book }

test "an idea's entry has all of its introductions, and is sorted by the first" {
  book =
    read_book("A\nRelies on: x\nB\nIntroduces: x\nC\nIntroduces: x\nRelies on: x\nD\nRelies on: x")
  expect index_of(book) == [
    IndexedIdea {
      position: 0,
      name: "x",
      first_source: 1,
      use_count: 3,
      unexplained_count: 1,
      sources: [1, 2],
      explained_users: [2, 3],
      unexplained_users: [0],
    },
  ]
}
