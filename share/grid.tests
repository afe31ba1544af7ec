// Columns 6 to 8 of rows 4 and 5.
const blanket = Area { west: 6, north: 4, east: 9, south: 6 }

test "a corner square's mirror is beside it across the near edges, and farthest across the others" {
  corner = Square { x: 6, y: 4 }
  expect blanket.mirror(:north, corner) == Square { x: 6, y: 3 }
  expect blanket.mirror(:west, corner) == Square { x: 5, y: 4 }
  expect blanket.mirror(:south, corner) == Square { x: 6, y: 7 }
  expect blanket.mirror(:east, corner) == Square { x: 11, y: 4 }
}

test "unfolding moves just the chosen edge" {
  expect blanket.unfolded(:north) == Area { ..blanket, north: 2 }
  expect blanket.unfolded(:east) == Area { ..blanket, east: 12 }
  expect blanket.unfolded(:south) == Area { ..blanket, south: 8 }
  expect blanket.unfolded(:west) == Area { ..blanket, west: 3 }
}

test "an area lists its squares row by row" {
  expect blanket.squares().map(it => (it.x, it.y))
    == [(6, 4), (7, 4), (8, 4), (6, 5), (7, 5), (8, 5)]
}

test "refolding undoes an unfolding" (edge: Edge) {
  expect blanket.unfolded(edge).refolded(edge) == blanket
}
