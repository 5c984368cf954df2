// Where each idea is introduced and used, across the whole book.
import fields
import ./book { Book }
import ./reading { Use, introductions, unexplained }

pub data IndexedIdea {
  // Its place among the book's ideas, which a new name doesn't change.
  position: Int,
  name: Text,
  first_source: Int?,
  use_count: Int,
  unexplained_count: Int,
  sources: List<Int>,
  explained_users: List<Int>,
  unexplained_users: List<Int>,
}

// The table sorts by fields, which is why the first source and the counts are stored.
pub IndexedIdea is fields.Fields

pub fn index_of(book: Book) -> List<IndexedIdea> {
  surprises = Set.of(unexplained(book.sections))
  ideas = book.ideas()
  List.filled_by(ideas.size, position => {
    idea = ideas[position]
    var explained_users = List<Int>(), unexplained_users = List<Int>()
    for at, section in book.sections {
      if not section.relies_on.has(idea) { continue }
      if surprises.has(Use { at, idea }) {
        unexplained_users.push(at)
      } else {
        explained_users.push(at)
      }
    }

    sources = introductions(book.sections, idea)
    IndexedIdea {
      position,
      name: idea,
      first_source: sources.first(),
      use_count: explained_users.size + unexplained_users.size,
      unexplained_count: unexplained_users.size,
      sources,
      explained_users,
      unexplained_users,
    }
  })
}
