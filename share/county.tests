test "a scattered county wants each food equally, and has a clear middle" (seed: Int) {
  (size, per_food) = each((CountySize.small, 13), (CountySize.medium, 26), (CountySize.large, 44))
  villages = scattered(size, seed).villages
  for food in Food.all {
    expect villages.count((_, wanted) => wanted == food) == per_food
  }

  expect villages.all((square, _) => not size.folded_blanket(6).has(square))
}

test "another seed gives another county" { expect scattered(:small, 1) != scattered(:small, 2) }

test "more players start with a larger blanket" {
  (players, width, height) = each((2, 3, 2), (3, 3, 3), (4, 3, 3), (5, 4, 3), (6, 4, 3))
  blanket = CountySize.small.folded_blanket(players)
  expect (blanket.west, blanket.north, blanket.width(), blanket.height()) == (6, 6, width, height)
}
