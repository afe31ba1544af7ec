fn final_places(games: [List<Int>]) -> List<Int> { places(tally(games[0].size, games, games.size)) }

test "the higher total ranks first, and then more games won" {
  games: List<List<Int>> = [[2, 1, 0], [2, 1, 0], [0, 2, 1]]
  expect tally(3, games, 3).map(it => (it.total, it.games_won)) == [(4, 2), (4, 1), (1, 0)]
  expect final_places(games) == [1, 2, 3]
  expect final_places([[1, 0, 0], [1, 0, 0], [0, 0, 3]]) == [2, 3, 1]
}

test "a shared win counts for each, and seats that are still level share the higher place" {
  games: List<List<Int>> = [[2, 2, 1], [0, 0, 0], [1, 1, 2]]
  expect tally(3, games, 3).map(it => (it.total, it.games_won)) == [(3, 2), (3, 2), (3, 2)]
  expect final_places(games) == [1, 1, 1]
  expect final_places([[2, 2, 0], [1, 1, 3], [0, 0, 0]]) == [1, 1, 1]
  expect final_places([[2, 2, 0], [1, 1, 1], [0, 0, 0]]) == [1, 1, 3]
}

test "the points of a game in play count, but nobody has won it yet" {
  expect tally(2, [[3, 0], [0, 1]], 1).map(it => (it.total, it.games_won)) == [(3, 1), (1, 0)]
}

type SeatPoints = List<u8> where it.size <= 6

test "a single game ranks by its scores alone" (points: SeatPoints) {
  scores = points.map(it => Int(it % 4))
  expect final_places([scores]) == scores.map(own => 1 + scores.count(other => other > own))
}
