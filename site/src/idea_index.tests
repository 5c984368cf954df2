import ./plain_text { read_book }
import ./sketches { Topic }

test "an idea's entry has all of its introductions, and is sorted by the first" {
  book =
    read_book("A\nRelies on: x\nB\nIntroduces: x\nC\nIntroduces: x\nRelies on: x\nD\nRelies on: x")
  expect index_of(book) == [
    IndexedIdea {
      row_id: 0,
      name: "x",
      first_source: 1,
      use_count: 3,
      unexplained_count: 1,
      sources: [1, 2],
      explained_users: [2, 3],
      unexplained_users: [0],
    },
  ]
}

type Versions = List<Set<Topic>> where it.size <= 5

test "as ideas come and go, each keeps its row, and no two share one" (versions: Versions) {
  var earlier = Map<Idea, Int>()
  for topics in versions {
    ideas = Topic.all.filter(topic => topics.has(topic)).map(topic => "{topic.name}")
    ids = row_ids(ideas, earlier)
    expect Set.of(ids).size == ideas.size
    for at, idea in ideas { expect (earlier.get(idea) else ids[at]) == ids[at] }
    earlier = Map.of(ideas, idea => (idea, ids[ideas.find(idea) else panic("it's listed")]))
  }
}
