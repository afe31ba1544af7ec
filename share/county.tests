test "a scattered county wants each food equally, and has a clear middle" (seed: Int) {
  (size, per_food) = each((CountySize.small, 13), (CountySize.medium, 26), (CountySize.large, 44))
  villages = scattered(size, seed).villages
  for food in Food.all {
    expect villages.count((_, wanted) => wanted == food) == per_food
  }

  expect villages.all((square, _) => not size.folded_blanket(6).has(square))
}

test "another seed gives another county" { expect scattered(:small, 1) != scattered(:small, 2) }

// Saved games are replayed from these, so changing one would break them.
test "the blanket starts near the middle, and is larger for more players" {
  (size, side, corner) =
    each((CountySize.small, 15, 6), (CountySize.medium, 21, 9), (CountySize.large, 27, 12))
  (players, width, height) = each((2, 3, 2), (3, 3, 3), (4, 3, 3), (5, 4, 3), (6, 4, 3))
  blanket = size.folded_blanket(players)
  expect size.area() == Area { west: 0, north: 0, east: side, south: side }
  expect (blanket.west, blanket.north, blanket.width(), blanket.height())
    == (corner, corner, width, height)
}

test "a shuffle keeps the squares and the count of each food" (wants: List<(u8, Food)>, seed: Int) {
  squares = CountySize.large.area().squares()
  county = County { size: :large, villages: Map.of(wants, ((at, food)) => (squares[at], food)) }
  shuffled = county.shuffled(seed)
  expect shuffled.size == county.size and shuffled.villages.size == county.villages.size
  expect county.villages.all((square, _) => shuffled.villages.has(square))
  for food in Food.all {
    expect shuffled.villages.count((_, it) => it == food)
      == county.villages.count((_, it) => it == food)
  }
}

test "a shuffle can give any arrangement, and favours none" {
  county = County {
    size: :small,
    villages: Map.of([0, 1, 2], x => (Square { x, y: 0 }, Food.all[x])),
  }

  var counts = Map<List<Food>, Int>()
  for seed in 0..6000 {
    counts.get_or_insert(county.shuffled(seed).villages.values(), 0) += 1
  }

  expect counts.size == 6 and counts.all((_, count) => 900 < count < 1100)
}
