// Proves that rule 1 by positions gives rule 1 by ids.
part of safety

pub proof fn holds_by_id_too(before: [Section], after: [Section], origins: [Int]) {
  require origins.size == after.size and every at, origin in origins {
    0 <= origin < before.size and after[at].id == before[origin].id
  }

  require adds_no_surprise(before, after, origins)
  claim adds_no_surprise_by_id(before, after)

  prove every ids: List<Int> {
    every at in 0..after.size {
      every idea: Idea {
        if stumbles(after, positions_of(after, ids), Use { at, idea }) {
          stumbles(before, positions_of(before, ids), Use { at: origins[at], idea })
        }
      }
    }
  } by {
    skipped = positions_of(before, ids)
    prove not trips_up(before, after, origins, skipped, Use { at, idea })
    prove every other in 0..after.size {
      is_read(after, positions_of(after, ids), other)
        == is_read(after, followed(origins, skipped), other)
    }
  }
}
