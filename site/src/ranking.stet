// Each seat's place in a match. The table, the line between games and the winners all go by this.
import fields
import ../../share/standings
import ../../src/picnics { Details }
import ./progress

pub data Line { seat: Int, place: Int, name: Text, total: Int, games_won: Int }

pub Line is fields.Fields

// The seats' scores in each game, including one that's in play.
pub fn scores_so_far(picnic: Details) -> List<List<Int>> {
  if picnic.stage is not :playing { return picnic.final_scores }
  picnic.final_scores + [progress.current_game(picnic).scores()]
}

// In order of place, and then of seat. `games` is from `scores_so_far`.
pub fn lines(picnic: Details, games: [List<Int>]) -> List<Line> {
  tally = standings.tally(picnic.guests.size, games, picnic.final_scores.size)
  places = standings.places(tally)
  picnic.guests
    .map(guest => Line {
      seat: guest.seat,
      place: places[guest.seat],
      name: guest.name,
      total: tally[guest.seat].total,
      games_won: tally[guest.seat].games_won,
    })
    .sorted_by(line => line.place)
}

pub fn first_placed(picnic: Details) -> List<Line> {
  lines(picnic, scores_so_far(picnic)).filter(line => line.place == 1)
}
