import random
import ./county { CountySize, PlayerCount }
import ./game { at, legal_moves, small_game }

test "a village is in reach if it wants the food, and the blanket can still carry a copy there" {
  // Row 14 is beyond any blanket that starts on rows 6 and 7.
  game = small_game(2, [(11, 6, :pie), (0, 2, :pie), (5, 6, :salad), (10, 6, :pie), (6, 14, :pie)])
  expect villages_in_reach(game, at(6, 6), :pie) == [at(0, 2), at(11, 6)]
}

test "a game ends as forecast, with copies just where they were expected" (
  size: CountySize,
  players: PlayerCount,
  seed: Int,
) {
  var game = Game(county.scattered(size, seed), players), rng = random.new(seed)
  var earlier = List<Game>()
  while game.seat_to_move() is some(seat) {
    if game.waiting.is_empty() { earlier.push(game) }
    game.play(seat, rng.choice(legal_moves(game)) else panic("the player has no move"))
  }

  for before in earlier {
    expect endings(before).has(game.blanket)
    for square in game.blanket.squares() {
      original = before.dishes.get(source_of(before.blanket, square)) else continue
      expect game.dishes.get(square) == original
    }
  }
}
