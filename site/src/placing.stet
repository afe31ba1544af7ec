// Choosing a dish and a square for it.
import ../../share/county { Food }
import ../../share/forecast
import ../../share/game { Game, Move }
import ../../share/grid { Square }
import ./food_choice { FoodChoice }
import ./words

pub view DishControls(
  game: Game,
  square: Square?,
  edit food: Food,
  is_my_turn: Bool,
  on.move: Move,
) {
  <p class="muted">
    if square is not none {
      "Its copies could land in the dashed rings. The glowing villages want this food."
    } else if is_my_turn {
      "Pick a free square of the blanket to see where its copies could land."
    } else {
      "While you wait, pick any free square to see where its copies could land."
    }
  </p>
  <FoodChoice chosen={edit @food}>
    view note(option) {
      if square is some(source) {
        "{forecast.villages_in_reach(game, source, option).size} in reach"
      }
    }
  </FoodChoice>
  if not is_my_turn { return }
  if square is some(target) {
    <button class="primary" on.click={await on.move(:place(target, @food))}>
      "Set {@food.name} on {words.square_name(target)}"
    </button>
  } else {
    <button class="primary" disabled>"Pick a square"</button>
  }
}

// Goes over the map.
pub view DishHints(game: Game, square: Square, food: Food, seat: Int) {
  live landings = forecast.landing_squares(game, square)

  for landing in @landings key words.square_name(landing) {
    <span
      class="piece landing seat-{seat}"
      class.in-reach={game.county.villages.get(landing) == food}
      style.--x={landing.x}
      style.--y={landing.y}
    ></span>
  }
  <span
    class="piece dish planned seat-{seat} food-{food.name}"
    style.--x={square.x}
    style.--y={square.y}
  ></span>
}
