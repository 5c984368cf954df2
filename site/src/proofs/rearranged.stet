// Proves that the readers in `exposes` are the only ones who need to be tried.
part of rearranged

proof fn trips_someone_up_just_if_exposed(moved: Rearranged, original: [Section], use: Use) {
  require moved.is_made_from(original)
  claim moved.trips_someone_up(original, use)
    == (0 <= use.at < original.size
      and is_surprise(moved.sections, 0, moved.arrived(use))
      and moved.exposes(original, use))

  if not 0 <= use.at < original.size { return }
  prove every skipped: List<Int> {
    if trips_up(original, moved.sections, moved.origins, skipped, moved.arrived(use)) {
      is_surprise(moved.sections, 0, moved.arrived(use)) and moved.exposes(original, use)
    }
  } by {
    only_an_exposed_use_trips_anyone(moved, original, skipped, use)
  }

  if not is_surprise(moved.sections, 0, moved.arrived(use)) { return }
  if not moved.exposes(original, use) { return }

  if range_list(0, original.size).first_where(
    met => met <= use.at
      and original[met].introduces.has(use.idea)
      and moved.fails_readers_of(original, met, use)
  ) is some(met) {
    // This reader used to meet that introduction, and now meets none.
    skipped = skips(moved, original, use.at, met)
    foresees(moved, original, skipped, use)
    prove trips_up(original, moved.sections, moved.origins, skipped, moved.arrived(use))
  } else {
    // The use has left an optional branch, which this reader skips.
    skipped = skips(moved, original, use.at, -1)
    prove every head in 0..original.size {
      followed(moved.origins, skipped).has(head)
        == not is_optional_around(moved.sections, head, moved.arrivals[use.at])
    }

    prove stumbles(moved.sections, followed(moved.origins, skipped), moved.arrived(use))
    prove not is_read(original, skipped, use.at)

    // So they never got to it before.
    prove trips_up(original, moved.sections, moved.origins, skipped, moved.arrived(use))
  }
}

// These describe the rearranged book, by the positions that its sections have before.
spec fn will_be_read(moved: Rearranged, skipped: [Int], at: Int) -> Bool {
  every head in 0..moved.sections.size { not (skipped.has(head) and moved.ends_up_in(head, at)) }
}

spec fn will_stumble(moved: Rearranged, original: [Section], skipped: [Int], use: Use) -> Bool {
  original[use.at].relies_on.has(use.idea)
    and will_be_read(moved, skipped, use.at)
    and every source, section in original {
      if section.introduces.has(use.idea) and moved.arrivals[source] <= moved.arrivals[use.at] {
        not will_be_read(moved, skipped, source)
      }
    }
}

proof fn foresees(moved: Rearranged, original: [Section], skipped: [Int], use: Use) {
  require moved.is_made_from(original) and 0 <= use.at < original.size
  claim stumbles(moved.sections, followed(moved.origins, skipped), moved.arrived(use))
    == will_stumble(moved, original, skipped, use)

  prove every at in 0..original.size {
    is_read(moved.sections, followed(moved.origins, skipped), moved.arrivals[at])
      == will_be_read(moved, skipped, at)
  }
}

// Someone skips all that they can, and still gets to `user` afterwards and to `met` before. A `met`
// of -1 stands for none.
spec fn skips(moved: Rearranged, original: [Section], user: Int, met: Int) -> [Int] {
  require 0 <= user < moved.sections.size
  claim every head in 0..original.size {
    result.has(head)
      == not (moved.ends_up_in(head, user) or is_optional_around(original, head, met))
  }

  range_list(0, original.size)
    .filter(head => not (moved.ends_up_in(head, user) or is_optional_around(original, head, met)))
}

proof fn only_an_exposed_use_trips_anyone(
  moved: Rearranged,
  original: [Section],
  skipped: [Int],
  use: Use,
) {
  require moved.is_made_from(original) and 0 <= use.at < original.size
  claim if will_stumble(moved, original, skipped, use) {
    stumbles(original, skipped, use) or moved.exposes(original, use)
  }
}
