// Where each idea is introduced and used, across the whole book.
import fields
import ./book { Book }
import ./outline { Idea }
import ./reading { Use, introductions, unexplained }

pub data IndexedIdea {
  row_id: Int,
  name: Text,
  first_source: Int?,
  use_count: Int,
  unexplained_count: Int,
  sources: List<Int>,
  explained_users: List<Int>,
  unexplained_users: List<Int>,
}

// The table sorts by fields, which is why the first source and the counts are stored.
pub IndexedIdea is fields.Fields

// An idea keeps the row that it had, and so does a cursor that's in it. A new name takes over from
// one that has gone, as after a rename or its undoing.
fn row_ids(ideas: [Idea], earlier_ids: Map<Idea, Int>) -> List<Int> {
  present = Set.of(ideas)
  var ids = List<Int>(), free = List<Int>(), highest = -1
  for idea, id in earlier_ids {
    if not present.has(idea) { free.insert(0, id) }
    highest = max(highest, id)
  }

  for idea in ideas {
    id = earlier_ids.get(idea) else free.pop() else highest + 1
    ids.push(id)
    highest = max(highest, id)
  }

  ids
}

pub fn index_of(book: Book, earlier_ids: Map<Idea, Int> = Map()) -> List<IndexedIdea> {
  surprises = Set.of(unexplained(book.sections))
  ideas = book.ideas()
  ids = row_ids(ideas, earlier_ids)
  List.filled_by(ideas.size, position => {
    idea = ideas[position]
    var explained_users = List<Int>(), unexplained_users = List<Int>()
    for at, section in book.sections {
      if not section.relies_on.has(idea) { continue }
      if surprises.has(Use { at, idea }) {
        unexplained_users.push(at)
      } else {
        explained_users.push(at)
      }
    }

    sources = introductions(book.sections, idea)
    IndexedIdea {
      row_id: ids[position],
      name: idea,
      first_source: sources.first(),
      use_count: explained_users.size + unexplained_users.size,
      unexplained_count: unexplained_users.size,
      sources,
      explained_users,
      unexplained_users,
    }
  })
}
