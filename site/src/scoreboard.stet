import ../../share/game { Game }
import ../../share/history
import ../../src/picnics { Details }
import ./guest_list { SeatName }

pub view Scoreboard(picnic: Details, game: Game, children: view()) {
  live scores = game.scores()
  live is_over = game.turn() is :over
  live last_place = game.last_place()

  <section class="card stack">
    <h2>
      "Villages fed " <small class="muted">"{@scores.sum()} of {game.county.villages.size}"</small>
    </h2>
    <ul class="seats">
      for guest in picnic.guests {
        <li>
          <SeatName guest={guest} is_me={guest.seat == picnic.my_seat}/>
          if @is_over and history.winners(@scores).has(guest.seat) {
            <span class="badge success">
              if picnic.is_match { "Won this game" } else { "Winner" }
            </span>
          } else if not @is_over and guest.seat == @last_place {
            <span class="badge warning" data-tip="As things stand, this player unfolds.">
              "Last"
            </span>
          }
          <b class="score">"{@scores[guest.seat]}"</b>
        </li>
      }
    </ul>
    children()
  </section>
}
