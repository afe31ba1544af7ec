// The map that a game is played on.
import random
import ./grid { Area, Square }

pub type Food = berries | cheese | pie | salad

pub table CountySize | side: Int {
  small              | 15
  medium             | 21
  large              | 27
}

pub fn CountySize.area(self) -> Area { Area { west: 0, north: 0, east: @side, south: @side } }

// Each village is on a square of its own, and wants one food.
pub data County { size: CountySize, villages: Map<Square, Food> }
  where villages.all((square, _) => size.area().has(square))

// The county with a village that wants this food on the square, or with the square cleared if
// there's no food. Returns none if the square is outside the county.
pub fn County.with_village(self, square: Square, wants: Food?) -> County? {
  if not @size.area().has(square) { return none }
  var villages = copy @villages
  if wants is some(food) { villages[square] = food } else { _ = villages.swap_remove(square) }
  County { size: @size, villages }
}

// The county with its foods shuffled among its villages.
pub fn County.shuffled(self, seed: Int) -> County {
  claim result.is_rearrangement_of(self)

  var foods = @villages.values(), rng = random.new(seed)
  rng.shuffle(edit foods)

  var villages = Map<Square, Food>()
  for i, square in @villages.keys() {
    invariant villages.keys() == @villages.keys()[..i] and villages.values() == foods[..i]

    villages[square] = foods[i]
  }

  County { size: @size, villages }
}

// Whether the two have villages on the same squares, and as many that want each food.
pub fn County.is_rearrangement_of(self, other: County) -> Bool {
  @size == other.size
    and @villages.keys() == other.villages.keys()
    and Food.all.all(food => @count_wanting(food) == other.count_wanting(food))
}

fn County.count_wanting(self, food: Food) -> Int { @villages.values().count(it => it == food) }

pub const min_players = 2
pub const max_players = 6
pub type PlayerCount = Int where min_players <= it <= max_players

// Each round fills one square for each player, and then doubles those that are left. So a blanket
// that starts with two squares for each player never runs out.
pub fn CountySize.folded_blanket(self, player_count: PlayerCount) -> Area {
  claim result.square_count() >= 2 * player_count
  claim @area().covers(result) and result.has(Square { x: @side / 2, y: @side / 2 })

  corner = @side / 2 - 1
  match player_count {
    2 => Area { west: corner, north: corner, east: corner + 3, south: corner + 2 }
    3 | 4 => Area { west: corner, north: corner, east: corner + 3, south: corner + 3 }
    else => Area { west: corner, north: corner, east: corner + 4, south: corner + 3 }
  }
}

const squares_per_village = 4

// A county dotted at random, with the middle left clear and each food wanted equally often.
pub fn scattered(size: CountySize, seed: Int) -> County {
  middle = size.folded_blanket(max_players)
  var sites = size.area().squares().filter(square => not middle.has(square))
  var rng = random.new(seed)
  rng.shuffle(edit sites)

  per_food = sites.size / squares_per_village / Food.all.size
  var villages = Map<Square, Food>()
  for i in 0..per_food * Food.all.size { villages[sites[i]] = Food.all[i % Food.all.size] }
  County { size, villages }
}
