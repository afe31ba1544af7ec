import ./game { at, small_game }

test "a replay gives each move to the player whose turn it was, and stops at one that's refused" {
  start = small_game(2, [(10, 7, :cheese)])
  moves: List<Move> = [:place(at(6, 6), :pie), :place(at(7, 7), :cheese), :unfold(:east)]
  expect replay(start.county, 2, moves) is some(played) and gains(start, played) == [0, 1]
  expect replay(start.county, 2, moves[1..]) is none
}
