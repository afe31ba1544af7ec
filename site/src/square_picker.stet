// A button on each of some squares of the map. Together they're one stop for the Tab key, and the
// arrow keys move among them.
import ../../share/grid { Square }
import ./words

pub view SquarePicker(squares: [Square], label: Str, on.pick: Square) {
  var focused: Square? = none
  live tab_stop = if @focused is some(square) and squares.has(square) {
    @focused
  } else {
    squares.first()
  }

  <div role="group" aria-label={label}>
    for square in squares key words.square_name(square) {
      <button
        id="square-{square.x}-{square.y}"
        class="plain piece square"
        style.--x={square.x}
        style.--y={square.y}
        tabindex={if @tab_stop == square { 0 } else { -1 }}
        aria-label={words.square_name(square)}
        on.focus={@focused = square}
        on.click={on.pick(square)}
        on.keydown={
          step = arrow_step(event.key) else return
          event.prevent_default()
          event.stop_propagation()
          if neighbor(squares, square, step) is some(next) {
            Window.focus("square-{next.x}-{next.y}")
          }
        }
      ></button>
    }
  </div>
}

table arrow_step(key: Str) -> (Int, Int)? {
  "ArrowUp"    => (0, -1)
  "ArrowRight" => (1, 0)
  "ArrowDown"  => (0, 1)
  "ArrowLeft"  => (-1, 0)
  else         => none
}

// The nearest square in that direction. One that's in line comes before any that's off to a side.
fn neighbor(squares: [Square], start: Square, step: (Int, Int)) -> Square? {
  squares.filter(square => offset(start, square, step).ahead > 0).min_by(square => {
    Offset { aside, ahead } = offset(start, square, step)
    (aside, ahead)
  })
}

data Offset { aside: Int, ahead: Int }

fn offset(start: Square, end: Square, step: (Int, Int)) -> Offset {
  (dx, dy) = (end.x - start.x, end.y - start.y)
  Offset { aside: (dx * step.1 + dy * step.0).abs(), ahead: dx * step.0 + dy * step.1 }
}
