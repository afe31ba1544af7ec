// Maps for the tests, and a whole game that has been worked out by hand.
import ../../share/county { County, CountySize, Food }
import ../../share/game { Move, at, small_game }

// A small county whose games are easy to work out by hand. With two players, the blanket starts
// on columns 6 to 8 of rows 6 and 7, which the page calls G7 to I8.
pub fn test_county() -> County {
  small_game(2, [
    (11, 6, :pie), (10, 7, :cheese), (6, 5, :pie), (11, 5, :pie), (7, 4, :salad), (9, 6, :berries),
  ]).county
}

// Its villages are on G7, H7 and I7, which are all on the folded blanket.
pub fn pie_map() -> County {
  small_game(2, [(6, 6, :pie), (7, 6, :pie), (8, 6, :pie)]).county
}

// With its one village on the folded blanket, the first dish can decide the game.
pub fn pie_on_g7() -> County { small_game(2, [(6, 6, :pie)]).county }

// Ten villages each of pie, cheese and salad, along the top two rows.
pub fn thirty_villages() -> County {
  foods: List<Food> = [:pie, :cheese, :salad]
  squares = CountySize.small.area().squares()[..30]
  County { size: :small, villages: Map.of(squares, square => (square, foods[square.x % 3])) }
}

// A whole game on the test county, with the seat that makes each move. Ann wins by 3 to 2.
pub const whole_game: List<(Int, Move)> = [
  (0, :place(at(6, 6), :pie)),
  (1, :place(at(7, 7), :cheese)),
  (1, :unfold(:east)),              // Ann's pie feeds L7, and Bo's cheese feeds K8.
  (1, :place(at(9, 6), :berries)),  // This feeds J7.
  (0, :place(at(8, 7), :salad)),
  (0, :unfold(:north)),  // Ann's pies feed G6 and L6. H5 gets cheese, but wanted salad.
  (0, :place(at(6, 4), :salad)),
  (1, :place(at(9, 4), :salad)),
  (1, :unfold(:west)),
  (1, :place(at(0, 4), :pie)),
  (0, :place(at(0, 7), :pie)),
  (1, :unfold(:south)),
]
