// Where a dish's copies may land later. The page's hints and the computer's moves both use this.
import ./county { Food }
import ./game { Game }
import ./grid { Area, Edge, Square }

// Each area that the blanket could cover when the game ends.
pub fn endings(game: Game) -> List<Area> {
  bounds = game.county.size.area()
  var found = List<Area>(), seen = Set<Area>(), pending: List<Area> = [game.blanket]
  while pending.pop() is some(area) {
    if seen.has(area) { continue }
    seen.add(area)
    wider = Edge.all.map(edge => area.unfolded(edge)).filter(next => bounds.covers(next))
    if wider.is_empty() { found.push(area) } else { pending.append(wider) }
  }

  found
}

// The square of the blanket whose dish would be copied onto `square`. Mirror images tile the county
// in just one way, so it doesn't matter which edges are unfolded to get there.
pub fn source_of(blanket: Area, square: Square) -> Square {
  Square {
    x: blanket.west + folded_back(square.x - blanket.west, blanket.width()),
    y: blanket.north + folded_back(square.y - blanket.north, blanket.height()),
  }
}

fn folded_back(offset: Int, length: Int) -> Int {
  within_pair = offset.floor_mod(2 * length)
  min(within_pair, 2 * length - 1 - within_pair)
}

// The squares that a dish on `source`, or a copy of it, could be on by the end of the game.
pub fn landing_squares(game: Game, source: Square) -> List<Square> {
  possible = endings(game)
  game.county.size.area().squares().filter(square => {
    source_of(game.blanket, square) == source and possible.any(area => area.has(square))
  })
}

// The villages that such a dish could feed.
pub fn villages_in_reach(game: Game, source: Square, food: Food) -> List<Square> {
  landing_squares(game, source).filter(square => game.county.villages.get(square) == food)
}
