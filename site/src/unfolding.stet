// Choosing an edge to unfold.
import icons { Icon }
import ../../share/game { Game, Move }
import ../../share/grid { Edge }
import ../../share/history
import ./words

pub view EdgeControls(
  game: Game,
  names: [Text],
  chosen: Edge?,
  is_my_turn: Bool,
  on.pick: Edge,
  on.move: Move,
) {
  <p class="muted">
    if is_my_turn {
      "You're in last place, so you choose. Pick an edge to see where the copies would land."
    } else {
      "The player in last place chooses. Pick an edge to see what it would do."
    }
  </p>
  <div class="choices" role="group" aria-label="Edge">
    for edge in [Edge.north, Edge.south, Edge.west, Edge.east] {
      opened = history.after(game, :unfold(edge))
      <button aria-pressed={chosen == edge} disabled={opened is none} on.click={on.pick(edge)}>
        <Arrow edge={edge}/>
        <span>
          <b>{edge.name}</b>
          <small>
            if opened is some(later) {
              {words.points_won(names, history.gains(game, later))}
            } else {
              "No room"
            }
          </small>
        </span>
      </button>
    }
  </div>
  if not is_my_turn { return }
  if chosen is some(edge) {
    <button class="primary" on.click={await on.move(:unfold(edge))}>"Unfold {edge.name}"</button>
  } else {
    <button class="primary" disabled>"Pick an edge"</button>
  }
}

// Goes over the map. It outlines each half that could open, and fills in the chosen one.
pub view EdgeHints(game: Game, chosen: Edge?, on.pick: Edge) {
  for edge in game.open_edges() {
    flap = game.blanket.flap(edge)
    <button
      class="plain piece flap {edge.name}"
      aria-label="Try {edge.name}"
      aria-pressed={chosen == edge}
      style.--x={flap.west}
      style.--y={flap.north}
      style.--width={flap.width()}
      style.--height={flap.height()}
      on.click={on.pick(edge)}
    >
      <span class="tab"><Arrow edge={edge}/></span>
    </button>
  }
  if chosen is some(edge) and history.after(game, :unfold(edge)) is some(later) {
    for square, dish in later.dishes if not game.dishes.has(square) key words.square_name(square) {
      <span
        class="piece dish expected seat-{dish.owner} food-{dish.food.name}"
        class.on-village={game.county.villages.has(square)}
        class.would-score={later.fed_by(square) is not none}
        style.--x={square.x}
        style.--y={square.y}
      ></span>
    }
  }
}

view Arrow(edge: Edge) {
  match edge {
    :north => <Icon name={icons.arrow_up}/>
    :east => <Icon name={icons.arrow_right}/>
    :south => <Icon name={icons.arrow_down}/>
    :west => <Icon name={icons.arrow_left}/>
  }
}
