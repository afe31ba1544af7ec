// A match's table. A single game ranks as a match of one game would.
import ./history

pub data Standing { total: Int, games_won: Int }

// Each seat's standing. `games` has the seats' scores in each game so far, and the first
// `over_count` of those are over. The points of one that's in play count, but nobody has won it.
pub fn tally(seat_count: Size, games: [List<Int>], over_count: Size) -> List<Standing> {
  require over_count <= games.size
  claim result.size == seat_count
  claim every seat, standing in result {
    standing.total == games.sum(scores => scores[seat])
      and standing.games_won == games[..over_count].count(scores => is_best(seat, scores))
  }

  List.filled_by(seat_count, seat => Standing {
    total: games.sum(scores => scores[seat]),
    games_won: wins(seat, games[..over_count]),
  })
}

fn wins(seat: Int, games: [List<Int>]) -> Int {
  claim result == games.count(scores => is_best(seat, scores))

  games.count(scores => history.winners(scores).has(seat))
}

// Whether nobody outscored this seat.
spec fn is_best(seat: Int, scores: [Int]) -> Bool {
  0 <= seat < scores.size and every other in scores { other <= scores[seat] }
}

// Each seat's place, counting from 1. Seats that are level share the higher one.
pub fn places(standings: [Standing]) -> List<Int> {
  claim result.size == standings.size
  claim every seat, own in standings {
    result[seat]
      == 1 + standings.count(other => {
        other.total > own.total or (other.total == own.total and other.games_won > own.games_won)
      })
  }

  // Nobody wins a match in which another player fed more villages.
  claim every seat, own in standings {
    result[seat] > 1 or every other in standings { other.total <= own.total }
  }

  standings.map(own => 1 + standings.count(other => rank(other) > rank(own)))
}

fn rank(standing: Standing) -> (Int, Int) { (standing.total, standing.games_won) }
