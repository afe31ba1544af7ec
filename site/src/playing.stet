// A picnic that has started.
import router
import ../../share/county { Food }
import ../../share/game { Game, Move }
import ../../share/grid { Edge, Square }
import ../../src/hosting
import ../../src/matches
import ../../src/picnics { Details }
import ../../src/turns
import ./absent_guest { GiveSeatButton }
import ./county_map { ZoomableMap }
import ./match_table { FirstPlace, MatchTable }
import ./placing { DishControls, DishHints }
import ./progress { Bookmark }
import ./scoreboard { Scoreboard }
import ./square_picker { SquarePicker }
import ./timeline { Timeline }
import ./unfolding { EdgeControls, EdgeHints }

pub view Playing(picnic: Details) {
  var food = Food.berries
  var picked_square: Square? = none
  var picked_edge: Edge? = none
  var rewound_to: Bookmark? = none

  live shown = @rewound_to else progress.present(picnic)
  live game = progress.game_at(picnic, @shown)
  live names = progress.names_in(picnic, @shown.game_index)
  live turn = if @rewound_to is none { some(@game.turn()) } else { none }
  live is_my_turn = progress.is_my_turn(picnic, progress.current_game(picnic))

  // People can try things out while they wait, so another player's move may rule out their choice.
  live free_squares = @game.free_squares()
  live square = @free_squares.first_where(it => it == @picked_square)
  live edge = @game.open_edges().first_where(it => it == @picked_edge)

  task forget_edge {
    restart on @game.unfoldings

    @picked_edge = none
  }

  task forget_square {
    restart on picnic.game_index

    @picked_square = none
  }

  fn send(move: Move) {
    await Server.turns.make_move(picnic.id, picnic.moves.size, move, game_seen: picnic.game_index)
  }

  if @is_my_turn { <title>"Your turn · {picnic.title}"</title> }
  <ZoomableMap game={@game} names={@names}>
    if @turn is some(:place(_)) {
      if @square is some(square) {
        <DishHints game={@game} square={square} food={@food} seat={picnic.my_seat}/>
      }
      <SquarePicker squares={@free_squares} label="Free squares" on.pick={@picked_square = value}/>
    } else if @turn is some(:unfold(_)) {
      <EdgeHints game={@game} chosen={@edge} on.pick={@picked_edge = value}/>
    }
  </ZoomableMap>
  <div class="panel stack">
    <section class="card stack turn" class.my-turn={@is_my_turn} tabindex="-1">
      <Headline picnic={picnic} game={@game} is_rewound={@turn is none}/>
      if @turn is none {
        <button class="primary" on.click={@rewound_to = none}>"Back to the present"</button>
      } else if @turn is some(:place(_)) {
        <DishControls
          game={@game}
          square={@square}
          food={edit @food}
          is_my_turn={@is_my_turn}
          on.move={await send(value)}
        />
      } else if @turn is some(:unfold(_)) {
        <EdgeControls
          game={@game}
          names={@names}
          chosen={@edge}
          is_my_turn={@is_my_turn}
          on.pick={@picked_edge = value}
          on.move={await send(value)}
        />
      } else if picnic.stage is :between_games(_) {
        <FirstPlace picnic={picnic}/>
        <button
          class="primary"
          on.click={await Server.matches.next_game(picnic.id, picnic.game_index)}
        >
          "Next game"
        </button>
        <p class="muted">
          "{picnic.guests[picnic.game_index + 1].name} leads it, with the foods shuffled. Anyone can begin it, for everyone."
        </p>
      } else if picnic.rematch is some(:closed(reason)) {
        <p class="muted">{reason}</p>
      } else if picnic.rematch is some(:removed) {
        <p class="muted">"You've removed the rematch from your Results."</p>
      } else {
        <RematchButton picnic={picnic}/>
      }
      if picnic.is_host and picnic.stage is not :finished(_) { <GiveSeatButton picnic={picnic}/> }
    </section>
    <Scoreboard picnic={picnic} game={@game}>
      if picnic.game_index > 0 or not picnic.moves.is_empty() {
        <Timeline picnic={picnic} rewound_to={edit @rewound_to}/>
      }
    </Scoreboard>
    if picnic.is_match { <MatchTable picnic={picnic}/> }
  </div>
}

view Headline(picnic: Details, game: Game, is_rewound: Bool) {
  <hgroup role="status">
    <p>
      if picnic.is_match {
        <b class="game-title">{progress.game_title(picnic, game.lead)}</b>" · "
      }
      if game.turn() is :over {
        "The blanket can't open any further"
      } else {
        "Round {game.unfoldings + 1}"
      }
    </p>
    <h2>
      if is_rewound { "Looking back" } else { {progress.headline(picnic, game)} }
    </h2>
  </hgroup>
}

view RematchButton(picnic: Details) {
  <button
    class="primary"
    on.click={
      id = await Server.hosting.play_again(picnic.id)
      router.push("/picnics/{id}")
    }
  >
    if picnic.rematch is none { "Play again" } else { "Join the rematch" }
  </button>
}
