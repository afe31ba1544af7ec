// A game among three computer players, which a newcomer steps through to see how it goes.
import ../../share/computer
import ../../share/county
import ../../share/game { Game }
import ../../share/history
import ./county_map { CountyMap }

const names: List<Text> = ["Mabel", "Giles", "Pym"]

// It opens partway through, so that there's already something to see.
const first_step = 5

pub view Demo() {
  var step = first_step
  live game = game_at(@step)

  <figure class="demo stack">
    <CountyMap game={@game} names={names}/>
    <figcaption class="row">
      for seat, score in @game.scores() key seat {
        <span class="row tally">
          <span class="plate seat-{seat}"></span>"{names[seat]} {score}"
        </span>
      }
      <button class="end" on.click={@step = if @game.turn() is :over { 0 } else { @step + 1 }}>
        match @game.turn() {
          :place(_) => "Set the dishes"
          :unfold(seat) => "Let {names[seat]} unfold"
          :over => "Fold it up again"
        }
      </button>
    </figcaption>
  </figure>
}

// A step is a whole round of dishes, or an unfolding.
fn game_at(step: Int) -> Game {
  var game = Game(county.scattered(:small, 3), 3)
  for _ in 0..step {
    for _ in 0..max(1, game.waiting.size) {
      move = computer.choose_move(game) else return game
      game = history.after(game, move) else panic("the computer's moves are legal")
    }
  }

  game
}
