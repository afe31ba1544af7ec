import ./game { at, legal_moves, small_game }

test "a replay gives each move to the player whose turn it was, and stops at one that's refused" {
  start = small_game(2, [(10, 7, :cheese)])
  moves: List<Move> = [:place(at(6, 6), :pie), :place(at(7, 7), :cheese), :unfold(:east)]
  expect replay(start.county, 2, 0, moves) is some(played) and gains(start, played) == [0, 1]
  expect replay(start.county, 2, 0, moves[1..]) is none
}

test "the same moves go to other seats if another seat leads" {
  county = small_game(2, [(10, 7, :cheese)]).county
  moves: List<Move> = [:place(at(6, 6), :pie), :place(at(7, 7), :cheese), :unfold(:east)]
  expect replay(county, 2, 1, moves) is some(played) and played.scores() == [1, 0]
  expect replay(county, 2, 2, moves) is none
}

test "nothing can be added to the moves of a game that's over" {
  var game = small_game(2), moves = List<Move>()
  while legal_moves(game).first() is some(move) {
    moves.push(move)
    game = after(game, move) else panic("a legal move was refused")
  }

  expect replay(game.county, 2, 0, moves) == game and game.turn() is :over
  extra = each(Move.place(game.free_squares()[0], :pie), Move.unfold(:south))
  expect replay(game.county, 2, 0, moves + [extra]) is none
}
