// A slider that goes back through a game's moves, and says what each one did.
import ../../share/history
import ../../src/picnics { Details }
import ./progress
import ./words

// `rewound_to` is how many moves to show, or none to keep up with the game.
pub view Timeline(picnic: Details, edit rewound_to: Int?) {
  live move_count: Int = picnic.moves.size
  live position: Int = @rewound_to else @move_count

  <div class="timeline">
    <p class="muted" role="status">{caption(picnic, @position)}</p>
    <label>
      "Look back"
      <input
        type="range"
        min="0"
        max={@move_count}
        value={@position}
        on.input={@rewound_to = if value < @move_count { some(value) } else { none }}
      />
    </label>
  </div>
}

fn caption(picnic: Details, move_count: Int) -> Text {
  if move_count == 0 { return "The blanket was laid down." }
  (before, after) =
    (progress.game_after(picnic, move_count - 1), progress.game_after(picnic, move_count))
  names = progress.names(picnic)
  mover = names[before.seat_to_move() else panic("someone made that move")]
  deed = match picnic.moves[move_count - 1] {
    :place(square, food) => "{mover} set {food.name} on {words.square_name(square)}."
    :unfold(edge) => "{mover} unfolded {edge.name}."
  }

  gains = history.gains(before, after)
  if gains.sum() == 0 { deed } else { "{deed} {words.points_won(names, gains)}." }
}
