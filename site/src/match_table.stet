// Each seat's scores in a match so far, in order of place.
import fields
import extra/data_table
import ../../share/standings
import ../../src/picnics { Details }
import ./progress
import ./words

data Line { seat: Int, place: Int, name: Text, total: Int, games_won: Int }

Line is fields.Fields

pub view MatchTable(picnic: Details) {
  live games = scores_so_far(picnic)
  live lines = ranked(picnic, @games)
  live table = data_table.table(@lines, line => "{line.seat}", columns(@games.size))

  <section class="card stack match-table">
    <h2>"The match " <small class="muted">"game by game"</small></h2>
    <data_table.Table table={@table} label="The match" cards={false}>
      view cell(line, field) {
        if field == "name" {
          <span class="seat">
            <span class="plate seat-{line.seat}"></span><span>{line.name}</span>
          </span>
        } else if field.to_int() is some(index) {
          "{@games[index][line.seat]}"
        } else {
          "{@table.cell_text(line, field)}"
        }
      }
    </data_table.Table>
  </section>
}

// The top of the table, for where the table itself may be out of view.
pub view FirstPlace(picnic: Details) {
  live first = ranked(picnic, scores_so_far(picnic)).filter(line => line.place == 1)

  <p class="first-place">
    {words.first_place(@first.map(line => copy line.name), @first[0].total)}
  </p>
}

fn scores_so_far(picnic: Details) -> List<List<Int>> {
  if picnic.stage is not :playing { return picnic.final_scores }
  picnic.final_scores + [progress.current_game(picnic).scores()]
}

fn ranked(picnic: Details, games: [List<Int>]) -> List<Line> {
  tally = standings.tally(picnic.guests.size, games, picnic.final_scores.size)
  places = standings.places(tally)
  picnic.guests
    .map(guest => Line {
      seat: guest.seat,
      place: places[guest.seat],
      name: guest.name,
      total: tally[guest.seat].total,
      games_won: tally[guest.seat].games_won,
    })
    .sorted_by(line => line.place)
}

// A game's column has its index for a field.
fn columns(game_count: Size) -> List<data_table.Column> {
  var all: List<data_table.Column> = [
    data_table.column("place", "#", sortable: false),
    data_table.column("name", "Player", sortable: false, cell_class: "wrap"),
  ]

  for index in 0..game_count {
    all.push(data_table.column("{index}", "G{index + 1}", numeric: true, has_data: false))
  }

  all.push(data_table.column("total", "Total", sortable: false, cell_class: "total"))
  all.push(data_table.column("games_won", "Won", sortable: false))
  all
}
