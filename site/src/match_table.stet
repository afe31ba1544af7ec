// Each seat's scores in a match so far, in order of place.
import extra/data_table
import ../../src/picnics { Details }
import ./ranking
import ./words

pub view MatchTable(picnic: Details) {
  live games = ranking.scores_so_far(picnic)
  live lines = ranking.lines(picnic, @games)
  live table = data_table.table(@lines, line => "{line.seat}", columns(@games.size))

  <section class="card stack match-table">
    <h2>"The match " <small class="muted">"game by game"</small></h2>
    <data_table.Table table={@table} label="The match" cards={false}>
      view cell(line, field) {
        if field == "name" {
          <span class="seat">
            <span class="plate seat-{line.seat}"></span><span>{line.name}</span>
          </span>
        } else if field.to_int() is some(index) {
          "{@games[index][line.seat]}"
        } else {
          "{@table.cell_text(line, field)}"
        }
      }
    </data_table.Table>
  </section>
}

// The top of the table, for where the table itself may be out of view.
pub view FirstPlace(picnic: Details) {
  live first = ranking.first_placed(picnic)

  <p class="first-place">
    {words.first_place(@first.map(line => copy line.name), @first[0].total)}
  </p>
}

// A game's column has its index for a field.
fn columns(game_count: Size) -> List<data_table.Column> {
  var all: List<data_table.Column> = [
    data_table.column("place", "#", sortable: false),
    data_table.column("name", "Player", sortable: false, cell_class: "wrap"),
  ]

  for index in 0..game_count {
    all.push(data_table.column("{index}", "G{index + 1}", numeric: true, has_data: false))
  }

  all.push(data_table.column("total", "Total", sortable: false, cell_class: "total"))
  all.push(data_table.column("games_won", "Won", sortable: false))
  all
}
