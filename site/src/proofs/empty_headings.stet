// Proves what removing one empty heading does to the outline's nesting, and to its readers.
part of empty_headings

proof fn leaves_out_one_more(
  start: [Section],
  ids: Set<Int>,
  more: Set<Int>,
  left: [Section],
  at: Int,
) {
  require left == leaving_out(start, ids) and 0 <= at < left.size
  require every other, section in left { other == at or section.id != left[at].id }
  require every id: Int { more.has(id) == (ids.has(id) or id == left[at].id) }
  claim leaving_out(start, more) == left[..at] + left[at + 1..]

  leaves_out_in_turn(start, ids, more)
  prove leaving_out(left[..at], more) == left[..at]

  // As nothing before the heading goes, nothing after it does.
  prove leaving_out(left[at + 1..], more) == left[at + 1..]
}

proof fn leaves_out_in_turn(sections: [Section], ids: Set<Int>, more: Set<Int>) {
  require every id in ids { more.has(id) }
  claim leaving_out(sections, more) == leaving_out(leaving_out(sections, ids), more)

  if sections.size > 0 { leaves_out_in_turn(sections[1..], ids, more) }
}

// Where the section at this position was before the heading went.
spec fn was_at(heading: Int, at: Int) -> Int {
  if at < heading { at } else { at + 1 }
}

// Whether `after` only lacks this heading, which had nothing inside it.
spec fn lacks_only(before: [Section], after: [Section], heading: Int) -> Bool {
  0 <= heading < before.size
    and not holds(before, heading, heading + 1)
    and after.size == before.size - 1
    and (every at, section in after { section == before[was_at(heading, at)] })
    and every at, section in before {
      at == heading or section == after[if at < heading { at } else { at - 1 }]
    }
}

proof fn nests_as_before(before: [Section], after: [Section], heading: Int) {
  require lacks_only(before, after, heading)
  claim every head in 0..after.size {
    every at in 0..after.size {
      holds(after, head, at) == holds(before, was_at(heading, head), was_at(heading, at))
    }
  }
}

proof fn only_the_heading_is_unnested(before: [Section], after: [Section], heading: Int) {
  require lacks_only(before, after, heading)
  claim every head_id: Int {
    every id: Int {
      id == before[heading].id or is_inside(after, head_id, id) == is_inside(before, head_id, id)
    }
  }
}

proof fn nobody_misses_the_heading(before: [Section], after: [Section], heading: Int) {
  require lacks_only(before, after, heading) and before[heading].introduces.is_empty()
  claim adds_no_surprise_by_id(before, after)

  prove every ids: List<Int> {
    every at in 0..after.size {
      every idea: Idea {
        if stumbles(after, positions_of(after, ids), Use { at, idea }) {
          stumbles(before, positions_of(before, ids), Use { at: was_at(heading, at), idea })
        }
      }
    }
  } by {
    stumbled_before(before, after, heading, ids, Use { at, idea })
  }
}

proof fn stumbled_before(before: [Section], after: [Section], heading: Int, ids: [Int], use: Use) {
  require lacks_only(before, after, heading) and before[heading].introduces.is_empty()
  require 0 <= use.at < after.size
  claim if stumbles(after, positions_of(after, ids), use) {
    stumbles(before, positions_of(before, ids), Use { ..use, at: was_at(heading, use.at) })
  }

  nests_as_before(before, after, heading)
  prove every at in 0..after.size {
    is_read(after, positions_of(after, ids), at)
      == is_read(before, positions_of(before, ids), was_at(heading, at))
  }
}
