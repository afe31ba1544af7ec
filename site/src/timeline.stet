// A slider that goes back through a game's moves, and says what each one did. A match has a tab for
// each game so far.
import widgets/tabs
import ../../share/history
import ../../src/picnics { Details }
import ./progress { Bookmark }
import ./words

// `rewound_to` is the moment to show, or none to keep up with the game.
pub view Timeline(picnic: Details, edit rewound_to: Bookmark?) {
  live present = progress.present(picnic)
  live shown = @rewound_to else @present

  fn go_to(at: Bookmark) {
    @rewound_to = if at == @present { none } else { some(at) }
  }

  <div class="timeline">
    if @present.game_index == 0 {
      <MoveSlider picnic={picnic} shown={@shown} on.move={go_to(value)}/>
    } else {
      <tabs.Tabs
        id="games"
        aria-label="Games"
        items={List.filled_by(@present.game_index + 1, index => index)}
        selected={@shown.game_index}
        on.select={go_to(progress.end_of(picnic, value))}
      >
        view label(index) { "Game {index + 1}" }
      </tabs.Tabs>
      <tabs.Panel id="games">
        <MoveSlider picnic={picnic} shown={@shown} on.move={go_to(value)}/>
      </tabs.Panel>
    }
  </div>
}

view MoveSlider(picnic: Details, shown: Bookmark, on.move: Bookmark) {
  <p class="muted" role="status">{caption(picnic, shown)}</p>
  <label>
    "Look back"
    <input
      type="range"
      min="0"
      max={progress.moves_in(picnic, shown.game_index).size}
      value={shown.move_count}
      on.input={on.move(Bookmark { ..shown, move_count: value })}
    />
  </label>
}

fn caption(picnic: Details, at: Bookmark) -> Text {
  if at.move_count == 0 { return "The blanket was laid down." }
  before = progress.game_at(picnic, Bookmark { ..at, move_count: at.move_count - 1 })
  after = progress.game_at(picnic, at)
  names = progress.names_in(picnic, at.game_index)
  mover = names[before.seat_to_move() else panic("someone made that move")]
  deed = match progress.moves_in(picnic, at.game_index)[at.move_count - 1] {
    :place(square, food) => "{mover} set {food.name} on {words.square_name(square)}."
    :unfold(edge) => "{mover} unfolded {edge.name}."
  }

  gains = history.gains(before, after)
  if gains.sum() == 0 { deed } else { "{deed} {words.points_won(names, gains)}." }
}
