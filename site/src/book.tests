import ./sketches { shape }

fn two_chapters() -> Book {
  var book = Book()
  book.retitle(book.add_inside(none), "A")
  book.retitle(book.add_inside(none), "B")
  book
}

test "sections are added past a whole branch, and removed with one" {
  var book = two_chapters()
  book.retitle(book.add_inside(0), "A1")
  book.retitle(book.add_inside(0), "A2")
  book.retitle(book.add_after(0), "C")
  expect shape(book.sections) == ["A", "  A1", "  A2", "C", "B"]
  book.remove_branch(0)
  expect shape(book.sections) == ["C", "B"]
}

test "an idea is the same however it's capitalized or spaced" {
  var book = two_chapters()
  book.set_introduces(0, [" Crème  fraîche ", "", "crème fraîche"])
  book.set_relies_on(1, ["CRÈME FRAÎCHE", "salt"])
  expect book.sections[0].introduces == ["Crème fraîche"]
  expect book.sections[1].relies_on == ["Crème fraîche", "salt"]
  expect book.ideas() == ["Crème fraîche", "salt"]
}

test "an idea that's only mentioned once can be respelled where it is" {
  var book = two_chapters()
  book.set_introduces(0, ["ph"])
  book.set_introduces(0, ["pH"])
  expect book.ideas() == ["pH"]
}

test "renaming an idea changes every mention, and can merge it with another" {
  var book = two_chapters()
  book.set_introduces(0, ["starter"])
  book.set_relies_on(1, ["leaven", "starter"])
  book.rename_idea("starter", "Levain")
  book.rename_idea("leaven", " ")
  expect book.sections[1].relies_on == ["leaven", "Levain"]
  book.rename_idea("leaven", "levain")
  expect book.sections[0].introduces == ["Levain"] and book.sections[1].relies_on == ["Levain"]
}

test "a saved book reads back, unless it's malformed" {
  expect json.try_decode<Book>(json.encode(two_chapters())) == two_chapters()
  expect json.try_decode<Book>(`{}`) is none
  expect json.try_decode<Book>(`{"sections":[{"id":1,"title":"A","depth":1}]}`) is none
  expect json.try_decode<Book>(`{"sections":[{"id":1,"title":"A"},{"id":1,"title":"B"}]}`) is none
}
