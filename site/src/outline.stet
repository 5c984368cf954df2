// An outline is a list of sections in reading order. A section's branch is the section itself and
// the deeper ones that follow it, and a chapter is a branch at depth 0.
import json { Json }

// An idea is known by its name, which a book spells in just one way.
pub type Idea = Text

pub data Section {
  key id: Int,
  title: Text,
  depth: Size = 0,
  // The mark makes the section's whole branch optional reading.
  is_marked_optional: Bool = false,
  introduces: List<Idea> = [],
  relies_on: List<Idea> = [],
}

pub Section is Json

pub fn Section.name(self) -> Text {
  if @title.is_blank() { "Untitled" } else { @title.trim() }
}

// An outline begins with a chapter, and never goes down two levels at once.
pub fn is_well_nested(sections: [Section]) -> Bool {
  every at in 0..sections.size { sections[at].depth <= deepest_at(sections, at) }
}

// The greatest depth that a section may have at this position.
pub fn deepest_at(sections: [Section], at: Int) -> Int {
  require 0 <= at <= sections.size

  if at == 0 { 0 } else { sections[at - 1].depth + 1 }
}

// Whether the branch that begins at `head` has the section at `at`.
pub spec fn holds(sections: [Section], head: Int, at: Int) -> Bool {
  0 <= head <= at < sections.size
    and every between in head + 1..=at { sections[between].depth > sections[head].depth }
}

// A section's parent is the nearest one before it that's shallower.
pub spec fn is_parent(sections: [Section], parent: Int, child: Int) -> Bool {
  0 <= child < sections.size and would_be_parent(sections, parent, child, sections[child].depth)
}

// Whether `parent` would be the parent of a section that was put just before `gap`, at this depth.
pub spec fn would_be_parent(sections: [Section], parent: Int, gap: Int, depth: Int) -> Bool {
  0 <= parent < gap <= sections.size
    and sections[parent].depth < depth
    and every between in parent + 1..gap { sections[between].depth >= depth }
}

// Whether the branch at `head` would have a section that was put just before `gap`, at this depth.
pub spec fn would_hold(sections: [Section], head: Int, gap: Int, depth: Int) -> Bool {
  holds(sections, head, gap - 1) and sections[head].depth < depth
}

// The position just past the branch that begins at `head`.
pub fn branch_end(sections: [Section], head: Int) -> Int {
  require 0 <= head < sections.size
  claim head < result <= sections.size
  claim every at in 0..sections.size { holds(sections, head, at) == (head <= at < result) }
  claim every at in head + 1..result { sections[at].depth > sections[head].depth }
  claim result == sections.size or sections[result].depth <= sections[head].depth

  for at in head + 1..sections.size {
    if sections[at].depth <= sections[head].depth { return at }
  }

  sections.size
}

// The sections whose branches enclose this one, from its parent outward.
pub fn ancestors(sections: [Section], at: Int) -> List<Int> {
  claim every head: Int {
    result.has(head) == (head < at and holds(sections, head, at))
  }

  var found = List<Int>(), depth = sections[at].depth
  for head in reverse 0..at {
    // `depth` is the least depth so far.
    invariant every passed in head..=at { depth <= sections[passed].depth }
    invariant any passed in head..=at { depth == sections[passed].depth }

    if depth == 0 { break }
    if sections[head].depth < depth {
      found.push(head)
      depth = sections[head].depth
    }
  }

  found
}

// Whether a reader may skip this section, by its own mark or by an ancestor's.
pub fn is_optional(sections: [Section], at: Int) -> Bool {
  claim result == any head in 0..=at {
    sections[head].is_marked_optional and holds(sections, head, at)
  }

  sections[at].is_marked_optional
    or ancestors(sections, at).any(head => sections[head].is_marked_optional)
}

// The optional branches that a section would be inside, just before `gap` and at this depth.
pub fn optional_around(sections: [Section], gap: Size, depth: Size) -> List<Int> {
  claim every head: Int {
    result.has(head)
      == (would_hold(sections, head, gap, depth) and sections[head].is_marked_optional)
  }

  if gap == 0 { return [] }
  (ancestors(sections, gap - 1) + [gap - 1]).filter(
    head => sections[head].depth < depth and sections[head].is_marked_optional
  )
}

// Each section's number, such as "2" or "2.3.1".
pub fn numbers(sections: [Section]) -> List<Text> {
  var counters = List<Int>(), numbered = List<Text>()
  for section in sections {
    earlier_siblings = counters.get(section.depth) else 0
    counters.truncate(section.depth)
    counters.push(earlier_siblings + 1)
    numbered.push(counters.map(counter => "{counter}").join("."))
  }

  numbered
}

pub type Fold = leaf | open | folded

// A section that isn't hidden inside a folded branch. Its row stands for those in `at..end`.
pub data Row { key id: Int, at: Int, end: Int, fold: Fold }

pub spec fn is_hidden(sections: [Section], folded_ids: [Int], at: Int) -> Bool {
  any head in 0..at {
    holds(sections, head, at) and folded_ids.has(sections[head].id)
  }
}

// Whether the rows stand for each of the first `count` sections once, in order.
pub spec fn covers(rows: [Row], count: Int) -> Bool {
  (rows.last()?.end else 0) == count and every later, row in rows {
    0 <= row.at < row.end <= count
      and row.at == (if later == 0 { 0 } else { rows[later - 1].end })
      and every earlier in 0..later { rows[earlier].end <= row.at }
  }
}

pub fn visible_rows(sections: [Section], folded_ids: [Int]) -> List<Row> {
  claim covers(result, sections.size)
  claim every at in 0..sections.size {
    result.any(row => row.at == at) == not is_hidden(sections, folded_ids, at)
  }

  var rows = List<Row>(), at = 0
  while at < sections.size {
    (id, end) = (sections[at].id, branch_end(sections, at))
    fold: Fold = if end == at + 1 { :leaf } else if folded_ids.has(id) { :folded } else { :open }
    row = Row { id, at, end: if fold == :folded { end } else { at + 1 }, fold }
    rows.push(row)
    at = row.end
  }

  rows
}
