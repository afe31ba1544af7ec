// A game is saved and sent as its moves alone. The blanket, the dishes and the scores come from
// playing those again, so they can't disagree with the rules.
import ./county { County, PlayerCount }
import ./game { Game, Move }

// The game after the player whose turn it is makes this move, or none if the rules refuse it.
pub fn after(take game: Game, move: Move) -> Game? {
  claim match (old game).seat_to_move() {
    some(seat) if (old game).allows(seat, move) =>
      result is some(next) and next.follows(old game, seat, move)
    else => result is none
  }

  game.play(try game.seat_to_move(), move) catch _ { return none }
  game
}

// The game after all these moves, or none if the rules refuse one or the lead isn't a seat. Moves
// don't say who made them, so it takes the right lead to credit them to the right seats.
pub fn replay(county: County, player_count: PlayerCount, lead: Size, moves: [Move]) -> Game? {
  claim identical(result, position(county, player_count, lead, moves))
  claim never panics

  if lead >= player_count { return none }
  var game = Game(county, player_count, lead: lead)
  for move in moves { game = try after(game, move) }
  game
}

// A game begins at the start, and each move carries on from the position before it.
pub spec fn position(
  county: County,
  player_count: PlayerCount,
  lead: Size,
  moves: [Move],
) -> Game? {
  claim if result is some(game) {
    identical(game.county, county) and game.player_count == player_count and game.lead == lead
  }

  if lead >= player_count { return none }
  last = moves.last() else return Game(county, player_count, lead: lead)
  after(try position(county, player_count, lead, moves[..moves.size - 1]), last)
}

// The points that each seat has won between two moments of a game.
pub fn gains(earlier: Game, later: Game) -> List<Int> {
  List.filled_by(later.player_count, seat => later.score(seat) - earlier.score(seat))
}

// The seats that have the highest score. A tie is a shared win.
pub fn winners(scores: [Int]) -> List<Int> {
  claim every seat: Int {
    result.has(seat)
      == (0 <= seat < scores.size and every other in scores { other <= scores[seat] })
  }

  List.filled_by(scores.size, seat => seat).filter(seat => scores[seat] == scores.max())
}
