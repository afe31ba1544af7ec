// A picnic that has started.
import ../../share/county { Food }
import ../../share/game { Game, Move }
import ../../share/grid { Edge, Square }
import ../../src/picnics { Details }
import ../../src/turns
import ./absent_guest { GiveSeatButton }
import ./after_game { AfterGame }
import ./county_map { ZoomableMap }
import ./match_table { MatchTable }
import ./placing { DishControls, DishHints }
import ./progress { Bookmark }
import ./scoreboard { Scoreboard }
import ./square_picker { SquarePicker }
import ./timeline { Timeline }
import ./unfolding { EdgeControls, EdgeHints }

// Keeps which moment is shown and what the player has picked, and lays out the screen.
pub view Playing(picnic: Details) {
  var food = Food.berries
  var picked_square: Square? = none
  var picked_edge: Edge? = none
  var rewound_to: Bookmark? = none

  live shown = @rewound_to else progress.present(picnic)
  live game = progress.game_at(picnic, @shown)
  live names = progress.names_in(picnic, @shown.game_index)
  live is_looking_back = @rewound_to is not none
  live is_my_turn = progress.is_my_turn(picnic, progress.current_game(picnic))

  // People can try things out while they wait, so another player's move may rule out their choice.
  live free_squares = @game.free_squares()
  live square = @free_squares.first_where(it => it == @picked_square)
  live edge = @game.open_edges().first_where(it => it == @picked_edge)

  task forget_edge {
    restart on @game.unfoldings

    @picked_edge = none
  }

  task forget_square {
    restart on picnic.game_index

    @picked_square = none
  }

  if @is_my_turn { <title>"Your turn · {picnic.title}"</title> }
  <ZoomableMap game={@game} names={@names}>
    if not @is_looking_back {
      <MoveHints
        game={@game}
        seat={picnic.my_seat}
        free_squares={@free_squares}
        food={@food}
        square={@square}
        edge={@edge}
        on.pick_square={@picked_square = value}
        on.pick_edge={@picked_edge = value}
      />
    }
  </ZoomableMap>
  <div class="panel stack">
    <section class="card stack turn" class.my-turn={@is_my_turn} tabindex="-1">
      <Headline
        picnic={picnic}
        game={@game}
        game_index={@shown.game_index}
        is_looking_back={@is_looking_back}
      />
      if @is_looking_back {
        <button class="primary" on.click={@rewound_to = none}>"Back to the present"</button>
      } else {
        <Controls
          picnic={picnic}
          game={@game}
          is_my_turn={@is_my_turn}
          food={edit @food}
          square={@square}
          edge={@edge}
          on.pick_edge={@picked_edge = value}
        />
      }
      if picnic.is_host and picnic.stage is not :finished(_) { <GiveSeatButton picnic={picnic}/> }
    </section>
    <Scoreboard picnic={picnic} game={@game}>
      if picnic.game_index > 0 or not picnic.moves.is_empty() {
        <Timeline picnic={picnic} rewound_to={edit @rewound_to}/>
      }
    </Scoreboard>
    if picnic.is_match { <MatchTable picnic={picnic}/> }
  </div>
}

// Goes over the map, and shows what the picked square or edge would do.
view MoveHints(
  game: Game,
  seat: Int,
  free_squares: [Square],
  food: Food,
  square: Square?,
  edge: Edge?,
  on.pick_square: Square,
  on.pick_edge: Edge,
) {
  match game.turn() {
    :place(_) => {
      if square is some(source) {
        <DishHints game={game} square={source} food={food} seat={seat}/>
      }
      <SquarePicker squares={free_squares} label="Free squares" on.pick={on.pick_square(value)}/>
    }
    :unfold(_) => <EdgeHints game={game} chosen={edge} on.pick={on.pick_edge(value)}/>
    :over => {}
  }
}

// What can be done now. `game` is the latest one, as it stands.
view Controls(
  picnic: Details,
  game: Game,
  is_my_turn: Bool,
  edit food: Food,
  square: Square?,
  edge: Edge?,
  on.pick_edge: Edge,
) {
  fn send(move: Move) {
    await Server.turns.make_move(picnic.id, picnic.moves.size, move, game_seen: picnic.game_index)
  }

  match game.turn() {
    :place(_) => <DishControls
      game={game}
      square={square}
      food={edit @food}
      is_my_turn={is_my_turn}
      on.move={await send(value)}
    />
    :unfold(_) => <EdgeControls
      game={game}
      names={progress.names(picnic)}
      chosen={edge}
      is_my_turn={is_my_turn}
      on.pick={on.pick_edge(value)}
      on.move={await send(value)}
    />
    :over => <AfterGame picnic={picnic}/>
  }
}

view Headline(picnic: Details, game: Game, game_index: Size, is_looking_back: Bool) {
  <hgroup role="status">
    <p>
      if picnic.is_match {
        <b class="game-title">{progress.game_title(picnic, game_index)}</b>" · "
      }
      if game.turn() is :over {
        "The blanket can't open any further"
      } else {
        "Round {game.unfoldings + 1}"
      }
    </p>
    <h2>
      if is_looking_back { "Looking back" } else { {progress.headline(picnic, game)} }
    </h2>
  </hgroup>
}
