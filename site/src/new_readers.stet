// Which unexplained uses a move would show to new readers. Each optional branch doubles the
// readers, so they can't all be tried. But there are only three ways in which one comes off worse.
import ./moves { Move, nesting_after }
import ./outline { Idea, Section, ancestors, branch_end, holds, would_hold }
import ./reading { Use, is_read, is_surprise, stumbles }
import ./safety { followed, trips_up }

part proofs/new_readers

// The use is carried out of optional reading, or up past an introduction. Or else it stays, and the
// branch takes an introduction away from readers who may have met no other.
pub spec fn is_exposed(sections: [Section], move: Move, use: Use) -> Bool {
  if move.carries(use.at) {
    (any head, section in sections {
      section.is_marked_optional and move.goes_out_of(sections, head)
    }) or is_introduced_in(sections, move.gap, move.from, use.idea)
  } else {
    move.to <= use.at
      and is_introduced_in(sections, move.from, move.to, use.idea)
      and (use.at < move.gap or any head, section in sections {
        section.is_marked_optional
          and move.goes_into(sections, head)
          and not holds(sections, head, use.at)
      })
      and not is_met_anyway(sections, move.from, use.at, use.idea)
  }
}

// These uses are the ones that are unexplained after the move, by their positions from before it.
pub fn exposed(sections: [Section], move: Move, uses: [Use]) -> List<Use> {
  require move.fits(sections)
  claim every use: Use {
    if 0 <= use.at < sections.size {
      result.has(use) == (uses.has(use) and is_exposed(sections, move, use))
    }
  }

  claim every use in result { uses.has(use) }

  is_leaving = move.leaves(sections) is not none
  passed = introduced_in(sections, min(move.gap, move.from), move.from)
  carried = introduced_in(sections, move.from, move.to)
  reach = move.joined(sections).map(head => branch_end(sections, head)).min() else sections.size
  prove every at in move.gap..sections.size {
    (at < reach) == every head, section in sections {
      if section.is_marked_optional and move.goes_into(sections, head) { holds(sections, head, at) }
    }
  }

  met_anyway = first_met_anyway(sections, move.from)
  uses.filter(use => if move.carries(use.at) {
    is_leaving or passed.has(use.idea)
  } else {
    move.to <= use.at
      and carried.has(use.idea)
      and not (move.gap <= use.at < reach)
      and not (met_anyway.get(use.idea) is some(source) and source <= use.at)
  })
}

spec fn is_introduced_in(sections: [Section], from: Int, to: Int, idea: Idea) -> Bool {
  any at in 0..sections.size { from <= at < to and sections[at].introduces.has(idea) }
}

fn introduced_in(sections: [Section], from: Size, to: Size) -> Set<Idea> {
  claim every idea: Idea {
    result.has(idea) == is_introduced_in(sections, from, to, idea)
  }

  Set.of(sections[from..to].flat_map(section => section.introduces))
}

// Whether this section is outside the branch at `head`, and read by everyone who reads that.
spec fn is_read_anyway(sections: [Section], head: Int, at: Int) -> Bool {
  not holds(sections, head, at) and every other in 0..sections.size {
    if sections[other].is_marked_optional and holds(sections, other, at) {
      holds(sections, other, head)
    }
  }
}

spec fn is_met_anyway(sections: [Section], head: Int, user: Int, idea: Idea) -> Bool {
  any at in 0..sections.size {
    at <= user and sections[at].introduces.has(idea) and is_read_anyway(sections, head, at)
  }
}

// Where a branch's readers are first sure to meet each idea, apart from in the branch itself.
fn first_met_anyway(sections: [Section], head: Size) -> Map<Idea, Int> {
  require head < sections.size
  claim every idea: Idea {
    every user in 0..sections.size {
      (result.get(idea) is some(source) and source <= user)
        == is_met_anyway(sections, head, user, idea)
    }
  }

  around = ancestors(sections, head)
  var met = Map<Idea, Int>(), at = 0
  while at < sections.size {
    invariant 0 <= at <= sections.size and every other in 0..at {
      if holds(sections, other, at) {
        other != head and (not sections[other].is_marked_optional or holds(sections, other, head))
      }
    }

    invariant every idea: Idea {
      if met.get(idea) is some(source) {
        0 <= source < at
          and sections[source].introduces.has(idea)
          and is_read_anyway(sections, head, source)
      }
    }

    invariant every source in 0..at {
      every idea in sections[source].introduces {
        if is_read_anyway(sections, head, source) {
          met.get(idea) is some(first) and first <= source
        }
      }
    }

    if at == head or (sections[at].is_marked_optional and not around.has(at)) {
      at = branch_end(sections, at)
      continue
    }

    note_first(edit met, sections[at].introduces, at)
    at += 1
  }

  met
}

fn note_first(edit met: Map<Idea, Int>, ideas: [Idea], at: Int) {
  claim every idea: Idea {
    met.get(idea)
      == if ideas.has(idea) and not (old met).has(idea) { some(at) } else { (old met).get(idea) }
  }

  for idea in ideas {
    if not met.has(idea) { met[idea] = at }
  }
}
