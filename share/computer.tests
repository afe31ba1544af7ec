import ./county { CountySize, PlayerCount }
import ./game { at, small_game }

test "the computer sets the dish whose copies can feed the most villages" {
  game = small_game(2, [(10, 7, :salad), (4, 7, :salad), (11, 6, :pie)])
  expect choose_move(game) == Move.place(at(7, 7), :salad)
}

test "the computer unfolds toward its own points, and not a rival's" {
  var game = small_game(2, [(6, 5, :pie), (7, 8, :salad)])
  game.play(0, :place(at(6, 6), :pie))
  game.play(1, :place(at(7, 7), :salad))
  expect choose_move(game) == Move.unfold(:south)
}

test "the computer plays legally to the end" (size: CountySize, players: PlayerCount, seed: Int) {
  var game = Game(county.scattered(size, seed), players)
  while choose_move(game) is some(move) { game = history.after(game, move) else panic("refused") }
  expect game.turn() is :over
}
