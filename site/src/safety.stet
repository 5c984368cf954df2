// Rule 1: a change is safe when no reader meets a use unexplained that they didn't before.
//
// `adds_no_surprise` states it, for every reader. There are too many of them to try, so two judges
// decide it by shortcuts, and each is proved to agree with it.
// - `judge`, in moves.stet, takes a move of one branch. It runs for every landing place when a
//   section is picked up, so its shortcut is quick, and only works for such a move.
// - `first_new_surprise`, in rearranged.stet, takes any new order, as a plan needs. It does more
//   work, and runs once for each plan.
import ./outline { Idea, Section }
import ./reading { Use, is_read, stumbles }

part proofs/safety

// `origins` has the position in `before` of each section in `after`.
pub spec fn adds_no_surprise(before: [Section], after: [Section], origins: [Int]) -> Bool {
  every skipped: List<Int> {
    every use: Use { not trips_up(before, after, origins, skipped, use) }
  }
}

// Whether someone who skips the same sections in both books would stumble on this use only after.
// `skipped` has positions from before, and `use` has one from after.
pub spec fn trips_up(
  before: [Section],
  after: [Section],
  origins: [Int],
  skipped: [Int],
  use: Use,
) -> Bool {
  0 <= use.at < origins.size
    and stumbles(after, followed(origins, skipped), use)
    and not stumbles(before, skipped, Use { ..use, at: origins[use.at] })
}

// Where the sections at these positions end up.
pub spec fn followed(origins: [Int], positions: [Int]) -> [Int] {
  claim every at, origin in origins { result.has(at) == positions.has(origin) }

  range_list(0, origins.size).filter(at => positions.has(origins[at]))
}

// The same rule, with each section known by its id. Positions shift each time that a heading is
// removed, and ids don't, so this shape carries through a series of changes. It can't replace the
// first, since the judges take any sections, whose ids needn't differ. `holds_by_id_too` proves
// that it follows from the first.
pub spec fn adds_no_surprise_by_id(before: [Section], after: [Section]) -> Bool {
  every skipped_ids: List<Int> {
    every id: Int {
      every idea: Idea {
        if meets_unexplained(after, skipped_ids, id, idea) {
          meets_unexplained(before, skipped_ids, id, idea)
        }
      }
    }
  }
}

pub spec fn meets_unexplained(
  sections: [Section],
  skipped_ids: [Int],
  id: Int,
  idea: Idea,
) -> Bool {
  any at, section in sections {
    section.id == id and stumbles(sections, positions_of(sections, skipped_ids), Use { at, idea })
  }
}

pub spec fn positions_of(sections: [Section], ids: [Int]) -> [Int] {
  claim every at, section in sections { result.has(at) == ids.has(section.id) }

  range_list(0, sections.size).filter(at => ids.has(sections[at].id))
}
