import random
import ./county { CountySize }

pub fn at(x: Int, y: Int) -> Square { Square { x, y } }

// With two players the blanket starts on columns 6 to 8 of rows 6 and 7. With three it has row 8
// too.
pub fn small_game(player_count: PlayerCount, villages: [(Int, Int, Food)] = []) -> Game {
  county = County { size: :small, villages: Map.of(villages, ((x, y, food)) => (at(x, y), food)) }
  Game(county, player_count)
}

test "players set one dish each, in turn, on free squares of the blanket" {
  var game = small_game(2)
  expect game.play(1, :place(at(6, 6), :pie)) fails Refusal.not_your_turn
  expect game.play(
    0,
    :place(each(at(5, 6), at(9, 6), at(6, 5), at(6, 8)), :pie),
  ) fails Refusal.off_blanket
  game.play(0, :place(at(6, 6), :pie))
  expect game.play(0, :place(at(7, 6), :pie)) fails Refusal.already_placed
  expect game.play(1, :place(at(6, 6), :salad)) fails Refusal.square_taken
  expect game.play(each(0, 1), :unfold(:east)) fails Refusal.dishes_missing
}

test "a copy scores for its owner if it lands on a village that wants it" {
  var game = small_game(2, [(11, 6, :pie), (10, 7, :pie)])
  game.play(0, :place(at(6, 6), :pie))
  game.play(1, :place(at(7, 7), :cheese))
  game.play(1, :unfold(:east))
  expect game.dishes.get(at(11, 6)) == Dish { food: :pie, owner: 0 }
  expect game.dishes.get(at(10, 7)) == Dish { food: :cheese, owner: 1 }
  expect game.scores() == [1, 0]

  // The village that's been fed doesn't score again at the next unfolding.
  game.play(1, :place(at(8, 6), :pie))
  game.play(0, :place(at(8, 7), :pie))
  game.play(1, :unfold(:north))
  expect game.scores() == [1, 0]
}

test "a dish that's set on a village scores at once, which can change who unfolds" {
  var game = small_game(2, [(7, 7, :cheese)])
  game.play(0, :place(at(6, 6), :pie))
  game.play(1, :place(at(7, 7), :cheese))
  expect game.play(1, :unfold(:east)) fails Refusal.not_last
  expect game.turn() == :unfold(0)
}

test "the lead passes on each round, and a tie for last goes to whoever set a dish latest" {
  var game = small_game(3), turns = List<Turn>()
  for _ in 0..12 {
    turns.push(game.turn())
    game.play(game.seat_to_move() else panic("it has four rounds"), legal_moves(game)[0])
  }

  expect turns[..4] == [:place(0), :place(1), :place(2), :unfold(2)]
  expect turns[4..8] == [:place(1), :place(2), :place(0), :unfold(0)]
  expect turns[8..] == [:place(2), :place(0), :place(1), :unfold(1)]
}

test "whoever leads the game, the lead passes on from them, and ties go by that order" {
  var game = Game(small_game(3).county, 3, lead: 2), turns = List<Turn>()
  for _ in 0..8 {
    turns.push(game.turn())
    game.play(game.seat_to_move() else panic("it has four rounds"), legal_moves(game)[0])
  }

  expect turns[..4] == [:place(2), :place(0), :place(1), :unfold(1)]
  expect turns[4..] == [:place(0), :place(1), :place(2), :unfold(2)]
}

test "the blanket may touch the county line, and play ends when no edge has room" {
  var game = small_game(2)
  for edge in [Edge.west, Edge.east, Edge.north, Edge.north] {
    while game.turn() is :place(seat) { game.play(seat, legal_moves(game)[0]) }
    if edge is :north {
      expect game.play(game.last_place(), :unfold(:west)) fails Refusal.no_room
    }

    game.play(game.last_place(), :unfold(edge))
  }

  expect game.blanket == Area { west: 3, north: 0, east: 15, south: 8 }
  expect game.turn() is :over
  expect game.play(
    0,
    each(Move.place(at(14, 7), :pie), Move.unfold(:south)),
  ) fails Refusal.game_over
}

pub fn legal_moves(game: Game) -> List<Move> {
  if game.turn() is not :place(_) { return game.open_edges().map(edge => Move.unfold(edge)) }
  game.free_squares().flat_map(square => Food.all.map(food => Move.place(square, food)))
}

// ## A model that works as a real blanket does
// It turns rows of cloth over, with no sums on distances, and hands out points as dishes land.

data Cloth {
  west: Int,
  north: Int,
  rows: List<List<Dish?>>,
  hungry: Map<Square, Food>,
  points: List<Int>,
}

fn Cloth.play(edit self, seat: Int, move: Move) {
  match move {
    :place(square, food) => @rows[square.y - @north][square.x - @west] = Dish { food, owner: seat }
    :unfold(:south) => @rows = @rows + @rows.reversed()
    :unfold(:east) => @rows = @rows.map(row => row + row.reversed())
    :unfold(:north) => {
      @north -= @rows.size
      @rows = @rows.reversed() + @rows
    }
    :unfold(:west) => {
      @west -= @rows[0].size
      @rows = @rows.map(row => row.reversed() + row)
    }
  }

  for square, dish in @dishes() {
    if @hungry.get(square) != dish.food { continue }
    _ = @hungry.swap_remove(square)
    @points[dish.owner] += 1
  }
}

fn Cloth.has_room(self, edge: Edge, side: Int) -> Bool {
  var opened = copy self
  opened.play(0, :unfold(edge))
  opened.west >= 0
    and opened.north >= 0
    and opened.west + opened.rows[0].size <= side
    and opened.north + opened.rows.size <= side
}

fn Cloth.dishes(self) -> Map<Square, Dish> {
  var dishes = Map<Square, Dish>()
  for y, row in @rows {
    for x, cell in row {
      if cell is some(dish) { dishes[at(@west + x, @north + y)] = dish }
    }
  }

  dishes
}

test "whole games agree with the model" (size: CountySize, players: PlayerCount, seed: Int) {
  var rng = random.new(seed)
  lead = rng.below(players)
  var game = Game(county.scattered(size, seed), players, lead: lead)
  var cloth = Cloth {
    west: game.blanket.west,
    north: game.blanket.north,
    rows: List.filled(game.blanket.height(), List.filled(game.blanket.width(), none)),
    hungry: game.county.villages,
    points: List.filled(players, 0),
  }

  // The players wait in line, and whoever is at its front goes to the back after each round.
  var line = List.filled_by(players, it => it), dishes_set = 0
  for _ in 0..lead { line = line[1..] + line[..1] }

  while game.seat_to_move() is some(seat) {
    move = rng.choice(legal_moves(game)) else panic("the player has no move")
    if move is :unfold(_) {
      expect line.last_where(it => cloth.points[it] == cloth.points.min()) == seat
      (line, dishes_set) = (line[1..] + line[..1], 0)
    } else {
      expect line[dishes_set] == seat
      dishes_set += 1
    }

    game.play(seat, move)
    cloth.play(seat, move)
    expect game.dishes == cloth.dishes() and game.scores() == cloth.points
    expect game.open_edges() == Edge.all.filter(edge => cloth.has_room(edge, size.side))
  }
}
