import ../../share/county { Food }

// A button for each food. `note` draws a line under its name.
pub view FoodChoice(edit chosen: Food, note: view(Food)) {
  <div class="choices foods" role="group" aria-label="Food">
    for food in Food.all {
      <button aria-pressed={@chosen == food} class="food-{food.name}" on.click={@chosen = food}>
        <span class="picture"></span>
        <span><b>{food.name}</b><small>note(food)</small></span>
      </button>
    }
  </div>
}
