import ./outline { visible_rows }
import ./sketches { Seeds, grow }

test "each arrow key goes to the next place that way, or else stays" (
  seeds: Seeds,
  folded: List<Int>,
  pick: u8,
  wish: i8,
) {
  sections = grow(seeds)
  rows = visible_rows(sections, folded)
  if rows.is_empty() { return }
  places = visible_places(sections, rows, rows[Int(pick) % rows.size].at)
  gaps = Set.of(places.map(place => place.move.gap)).keys()
  for index, gap in gaps {
    aim = Aim { gap, depth: wish }
    expect aim.nudged(places, :earlier) == Aim { ..aim, gap: gaps.get(index - 1) else gap }
    expect aim.nudged(places, :later) == Aim { ..aim, gap: gaps.get(index + 1) else gap }

    depths = places.filter(place => place.move.gap == gap).map(place => Int(place.move.depth))
    (least, greatest) = (depths[0], depths[depths.size - 1])
    shown = aim.depth.clamp(least, greatest)
    expect aim.nudged(places, :shallower).nearest(places)?.move.depth == max(shown - 1, least)
    expect aim.nudged(places, :deeper).nearest(places)?.move.depth == min(shown + 1, greatest)
  }
}
