// A book, and every change that its author can make to it.
import json { Json }
import ./group_moves { GroupMove }
import ./moves { Move }
import ./outline { Idea, Section, branch_end, is_well_nested }
import ./spelling { Spellings, are_named_by, mentions, spelled_as, spells_each_idea_one_way }

pub type Book { pub title: Text = "", pub readonly sections: List<Section> }
  claim is_well_nested(@sections)
  // allow(slow-guard): A book has hundreds of sections at most, and comes from its own author.
  claim every later in 0..@sections.size {
    every earlier in 0..later { @sections[earlier].id != @sections[later].id }
  }
  claim spells_each_idea_one_way(@sections)

// A book as it's saved or downloaded. It may have been edited by hand, so its spellings can differ.
pub type SavedBook { title: Text = "", sections: List<Section> }
  claim is_well_nested(@sections)
  // allow(slow-guard): A book has hundreds of sections at most, and comes from its own author.
  claim every later in 0..@sections.size {
    every earlier in 0..later { @sections[earlier].id != @sections[later].id }
  }

pub SavedBook is Json
pub Book is Json

pub Book is StandIn {
  fn stand_in(self) -> SavedBook { SavedBook { title: @title, sections: @sections } }

  // To refuse a book for its spellings would lose the author's work, so they're mended instead.
  fn from_stand_in(take saved: SavedBook) -> Book? {
    Book { title: saved.title, sections: respelled(saved.sections) }
  }
}

// Each idea takes the spelling that it has where it first appears.
fn respelled(sections: [Section]) -> List<Section> {
  claim spells_each_idea_one_way(result)
  claim result.size == sections.size
  claim every at, section in result {
    section
      == Section { ..sections[at], introduces: section.introduces, relies_on: section.relies_on }
  }

  claim every at, section in result {
    are_named_by(section.introduces, sections[at].introduces)
      and are_named_by(section.relies_on, sections[at].relies_on)
  }

  var spellings = Spellings([]), mended = List<Section>()
  for section in sections {
    invariant every idea: Idea {
      if mentions(mended, idea) { spellings.has(idea) }
    }

    introduces = spellings.spell(section.introduces)
    relies_on = spellings.spell(section.relies_on)
    mended.push(Section { ..section, introduces, relies_on })
  }

  mended
}

pub fn Book.new() -> Book { Book { sections: [] } }

pub fn Book.name(self) -> Text {
  if @title.is_blank() { "Untitled book" } else { @title.trim() }
}

pub fn Book.position(self, id: Int) -> Int? { @sections.find_where(section => section.id == id) }

fn Book.unused_id(self) -> Int {
  claim never panics
  claim every section in @sections { section.id != result }

  // An opened copy may have any ids. They're only labels, so the search can wrap round.
  var id = (@sections.max_by(section => section.id)?.id else 0) +% 1
  while @position(id) is not none { id = id +% 1 }
  id
}

// Adds an empty section at the end of a branch, or else of the book, and returns its position.
pub fn Book.add_inside(edit self, parent: Int?) -> Int {
  claim 0 <= result < @sections.size
    and @sections[..result] + @sections[result + 1..] == old @sections

  (at, depth) = match parent {
    some(head) => (branch_end(@sections, head), @sections[head].depth + 1)
    none => (@sections.size, 0)
  }

  @sections.insert(at, Section { id: @unused_id(), title: "", depth })
  at
}

// Adds an empty section as the next sibling of this one, and returns its position.
pub fn Book.add_after(edit self, sibling: Int) -> Int {
  claim 0 <= result < @sections.size
    and @sections[..result] + @sections[result + 1..] == old @sections

  at = branch_end(@sections, sibling)
  @sections.insert(at, Section { id: @unused_id(), title: "", depth: @sections[sibling].depth })
  at
}

pub fn Book.remove_branch(edit self, head: Int) {
  require 0 <= head < @sections.size
  spec was = old @sections
  claim @sections == was[..head] + was[branch_end(was, head)..]

  @sections.remove_range(head, branch_end(@sections, head))
}

pub fn Book.make_move(edit self, move: Move) {
  require move.fits(@sections)
  claim @sections == move.applied_to(old @sections)

  @sections = move.applied_to(@sections)
}

pub fn Book.make_group_move(edit self, move: GroupMove) {
  require move.fits(@sections)
  claim @sections == move.applied_to(old @sections).sections

  @sections = move.applied_to(@sections).sections
}

pub fn Book.retitle(edit self, at: Int, title: Str) { @sections[at].title = title }

pub fn Book.mark_optional(edit self, at: Int, is_marked: Bool) {
  @sections[at].is_marked_optional = is_marked
}

spec fn differ_only_at(now: [Section], was: [Section], at: Int) -> Bool {
  now.size == was.size and every other in 0..now.size { other == at or now[other] == was[other] }
}

pub fn Book.set_introduces(edit self, at: Int, names: [Text]) {
  require 0 <= at < @sections.size
  claim are_named_by(@sections[at].introduces, names)
  claim differ_only_at(@sections, old @sections, at)
  claim @sections[at] == Section { ..old @sections[at], introduces: @sections[at].introduces }

  @sections[at].introduces = []
  @sections[at].introduces = spelled_as(@ideas(), names)
}

pub fn Book.set_relies_on(edit self, at: Int, names: [Text]) {
  require 0 <= at < @sections.size
  claim are_named_by(@sections[at].relies_on, names)
  claim differ_only_at(@sections, old @sections, at)
  claim @sections[at] == Section { ..old @sections[at], relies_on: @sections[at].relies_on }

  @sections[at].relies_on = []
  @sections[at].relies_on = spelled_as(@ideas(), names)
}

// Every idea that the book mentions, in the order that they first appear.
pub fn Book.ideas(self) -> List<Idea> {
  claim every idea: Idea { result.has(idea) == mentions(@sections, idea) }

  distinct(@sections.flat_map(section => section.introduces + section.relies_on))
}

// If another idea already has the new name, the two become one.
pub fn Book.rename_idea(edit self, idea: Str, name: Str) {
  others = @ideas().filter(other => other != idea)
  [renamed] = spelled_as(others, [name]) else return
  @sections = @sections.map(section => Section {
    ..section,
    introduces: replaced(section.introduces, idea, renamed),
    relies_on: replaced(section.relies_on, idea, renamed),
  })

  prove every left: Idea {
    if mentions(@sections, left) { others.has(left) or left == renamed }
  }
}

fn replaced(ideas: [Idea], from: Idea, to: Idea) -> List<Idea> {
  claim every idea: Idea {
    result.has(idea) == ((ideas.has(idea) and idea != from) or (ideas.has(from) and idea == to))
  }

  distinct(ideas.map(idea => if idea == from { to } else { idea }))
}

pub fn distinct(ideas: [Idea]) -> List<Idea> { Map.of(ideas, idea => (idea, true)).keys() }
