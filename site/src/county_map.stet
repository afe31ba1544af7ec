// The drawing of a county, with its villages, the blanket and the dishes.
import extra/zoomable { Zoomable }
import ../../share/county { Food }
import ../../share/game { Dish, Game }
import ../../share/grid { Area, Square }
import ./words

// The map as a picnic's screen shows it. On a phone, a large county's squares need the zoom.
pub view ZoomableMap(game: Game, names: [Text], children: view()) {
  <div class="map">
    <Zoomable label="The county" most={4.0}>
      <CountyMap game={game} names={names}>children()</CountyMap>
    </Zoomable>
    <ul class="legend" aria-hidden="true">
      <li><i class="hungry"></i>"Hungry"</li>
      <li><i class="fed"></i>"Fed"</li>
      <li><i class="missed"></i>"Wrong food"</li>
    </ul>
  </div>
}

// `names` has each seat's name. The children are drawn over the map, and are placed on its squares
// by the class `piece` and the variables --x and --y.
pub view CountyMap(game: Game, names: [Text], children: view()) {
  live side = game.county.size.side

  <div class="county" style.--side={@side}>
    <div class="ruler across" aria-hidden="true">
      for x in 0..@side { <span>{words.column_name(x)}</span> }
    </div>
    <div class="ruler down" aria-hidden="true">
      for y in 1..=@side { <span>"{y}"</span> }
    </div>
    <div class="meadow">
      <Blanket game={game} names={names}/>
      for square, food in game.county.villages
          if not game.dishes.has(square)
          key words.square_name(square) {
        <Village square={square} wants={food}/>
      }
      children()
    </div>
  </div>
}

view Village(square: Square, wants: Food) {
  live label = "{words.square_name(square)}: {words.village_name(square)} wants {wants.name}"

  <span
    class="piece village food-{wants.name}"
    style.--x={square.x}
    style.--y={square.y}
    role="img"
    aria-label={@label}
    data-tip={@label}
  ></span>
}

// The half that was unfolded last is drawn apart from the rest, so that it can swing open.
view Blanket(game: Game, names: [Text]) {
  if game.last_edge is some(edge) {
    rest = game.blanket.refolded(edge)
    <Cloth area={rest} game={game} names={names}/>
    <Cloth
      key={game.unfoldings}
      area={rest.flap(edge)}
      game={game}
      names={names}
      class="opening {edge.name}"
    />
  } else {
    <Cloth area={game.blanket} game={game} names={names}/>
  }
}

view Cloth(area: Area, game: Game, names: [Text], ...div) {
  <div
    class="piece cloth"
    style.--x={area.west}
    style.--y={area.north}
    style.--width={area.width()}
    style.--height={area.height()}
    ...
  >
    for square, dish in game.dishes if area.has(square) key words.square_name(square) {
      label = describe(game, square, dish, names[dish.owner])
      <span
        class="piece dish seat-{dish.owner} food-{dish.food.name}"
        class.on-village={game.county.villages.has(square)}
        class.feeding={game.fed_by(square) is not none}
        style.--x={square.x - area.west}
        style.--y={square.y - area.north}
        role="img"
        aria-label={label}
        data-tip={label}
      ></span>
    }
  </div>
}

fn describe(game: Game, square: Square, dish: Dish, owner: Str) -> Text {
  what = "{words.square_name(square)}: {owner}'s {dish.food.name}"
  wanted = game.county.villages.get(square) else return what
  village = words.village_name(square)
  if game.fed_by(square) is none {
    "{what}, but {village} wanted {wanted.name}"
  } else {
    "{what} fed {village}"
  }
}
