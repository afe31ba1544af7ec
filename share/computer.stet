// How a computer guest plays. It knows only what the page shows to everyone.
import ./county { Food }
import ./forecast
import ./game { Game, Move }
import ./grid { Edge, Square }
import ./history

// Returns none once the game is over.
pub fn choose_move(game: Game) -> Move? {
  // This also shows that no game gets stuck, since whoever has to move could make this move.
  claim match game.seat_to_move() {
    some(seat) => result is some(move) and game.allows(seat, move)
    none => result is none
  }

  match game.turn() {
    :place(_) => best_dish(game)
    :unfold(seat) => Move.unfold(try game.open_edges().max_by(edge => advantage(game, seat, edge)))
    :over => none
  }
}

// The dish that feeds the most villages, added up over all the ways that the game could end.
fn best_dish(game: Game) -> Move? {
  endings = forecast.endings(game)
  var worth = Map<(Square, Food), Int>()
  for village, food in game.county.villages {
    source = forecast.source_of(game.blanket, village)
    worth.get_or_insert((source, food), 0) += endings.count(area => area.has(village))
  }

  choices = game.free_squares().flat_map(square => Food.all.map(food => (square, food)))
  (square, food) = try choices.max_by(choice => worth.get(choice) else 0)
  Move.place(square, food)
}

// How far ahead of its best rival the seat would be after this unfolding.
fn advantage(game: Game, seat: Int, edge: Edge) -> Int {
  var scores = (history.after(game, :unfold(edge)) else panic("the edge is open")).scores()
  own = scores.remove(seat)
  own - (scores.max() else panic("there's another player"))
}
