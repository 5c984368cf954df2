import ./sketches { sketch }

test "a limit keeps the section's depth if it can, and shows the place past it that breaks least" {
  room = room_of(sketch(["A", "  B +x", "  C", "  D <x", "  E <x"]), 1)
  expect room.later.furthest == Move { from: 1, to: 2, gap: 3, depth: 1 }
  expect room.later.beyond?.breaks.map(use => use.at) == [3]
}
