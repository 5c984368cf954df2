import ./outline { ancestors }
import ./sketches { Seeds, group_move, grow, shape, sketch }

test "branches from several levels land side by side, and one inside another travels with it" {
  sections = sketch(["A", "  B", "    C", "D", "  E", "    F", "      G", "H", "  I"])
  branches = outermost_branches(sections, Set.of([7, 6, 5]))
  expect branches == [Branch { from: 5, to: 7 }, Branch { from: 7, to: 9 }]
  move = GroupMove { branches, side: :before, anchor: 1 }
  expect move.section_count() == 4
  expect shape(move.applied_to(sections).sections)
    == ["A", "  F", "    G", "  H", "    I", "  B", "    C", "D", "  E"]
}

test "branches can land after one that they were inside" {
  sections = sketch(["A", "B", "  C", "  D", "  E", "F"])
  branches = outermost_branches(sections, Set.of([0, 2, 4]))
  moved = GroupMove { branches, side: :after, anchor: 1 }.applied_to(sections)
  expect shape(moved.sections) == ["B", "  D", "A", "C", "E", "F"]
  expect moved.origins == [1, 3, 0, 2, 4, 5] and moved.arrivals == [2, 0, 3, 1, 4, 5]
}

// The ids of the sections around this one, from its parent outward.
fn ids_around(sections: [Section], at: Int) -> List<Int> {
  ancestors(sections, at).map(head => sections[head].id)
}

// A generated section's id is its position before the move.
test "only the branches' heads change parent, and the optional reading that changes is named" (
  seeds: Seeds,
  seed: u16,
) {
  sections = grow(seeds)
  move = group_move(sections, seed) else return
  moved = move.applied_to(sections)
  expect is_well_nested(moved.sections)

  var joined = List<Int>()
  for at in 0..sections.size {
    (was, now) = (ids_around(sections, at), ids_around(moved.sections, moved.arrivals[at]))
    branch = move.branches.first_where(branch => branch.from == at) else {
      expect now.first() == was.first()
      continue
    }

    expect now == ids_around(sections, move.anchor)
    expect move.leaves(sections, branch)
      == was.last_where(id => sections[id].is_marked_optional and not now.has(id))
    joined.append(now.filter(id => sections[id].is_marked_optional and not was.has(id)))
  }

  expect move.joins(sections) == joined.min()
}
