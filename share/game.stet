// The rules of play. Only this file can make or change a Game, so its claims hold for every game,
// on the server and on the page.
import ./county { County, Food, PlayerCount }
import ./grid { Area, Edge, Square }

// Players are known by their seats, which count from 0.
pub data Dish { food: Food, owner: Int }

pub type Move = place(square: Square, food: Food) | unfold(edge: Edge)
pub type Turn = place(seat: Int) | unfold(seat: Int) | over

pub type Refusal =
  | game_over
  | not_your_turn
  | already_placed
  | off_blanket
  | square_taken
  | dishes_missing
  | not_last
  | no_room

pub type Game {
  pub readonly county: County,
  pub readonly player_count: PlayerCount,
  pub readonly lead: Size,  // The seat that sets the game's first dish.
  pub readonly blanket: Area,
  pub readonly dishes: Map<Square, Dish>,
  pub readonly unfoldings: Size,
  pub readonly last_edge: Edge? = none,
  pub readonly waiting: List<Int>,  // Who has yet to set a dish in this round, in their order.
}
  claim @lead < @player_count
  claim @county.size.area().covers(@blanket)
  claim @blanket.west < @blanket.east and @blanket.north < @blanket.south
  claim @unfoldings < @blanket.width() + @blanket.height()  // So no game goes on for ever.
  claim every square, _ in @dishes { @blanket.has(square) }
  // Every dish is a player's, so each village that's fed counts in someone's score.
  claim every _, dish in @dishes { 0 <= dish.owner < @player_count }
  // There's a free square for everyone who is waiting, and enough are left for the next round.
  claim @dishes.size + @waiting.size + @player_count <= @blanket.square_count()
  // Those who are waiting are the last in this round's order.
  claim @waiting.size <= @player_count
  claim every i, seat in @waiting {
    seat == seat_in_round(@player_count, @lead, @unfoldings, @player_count - @waiting.size + i)
  }

pub fn Game.new(take county: County, player_count: PlayerCount, lead: Size = 0) -> Game {
  proved require lead < player_count
  claim result.is_start(old county, player_count, lead)
  claim result.turn() == :place(lead)

  blanket = county.size.folded_blanket(player_count)
  Game {
    county,
    player_count,
    lead,
    blanket,
    dishes: Map(),
    unfoldings: 0,
    waiting: turn_order(player_count, lead, 0),
  }
}

// ## Scores

// The seat whose dish has fed the village on this square, if any has.
pub fn Game.fed_by(self, square: Square) -> Int? {
  claim match (@county.villages.get(square), @dishes.get(square)) {
    (some(wanted), some(found)) if found.food == wanted => result == found.owner
    else => result is none
  }

  dish = try @dishes.get(square)
  if @county.villages.get(square) == dish.food { dish.owner } else { none }
}

// A score is counted from the villages, and never added to, so no village can score twice.
pub fn Game.score(self, seat: Int) -> Int {
  claim result == @county.villages.keys().count(square => {
    @county.villages.get(square) is some(food) and @dishes.get(square) == Dish { food, owner: seat }
  })

  @county.villages.keys().count(square => @fed_by(square) == seat)
}

pub fn Game.scores(self) -> List<Int> {
  claim result.size == @player_count and every seat, points in result { points == @score(seat) }

  List.filled_by(@player_count, seat => @score(seat))
}

// ## Whose turn it is, and what they can do

// The lead passes to the next seat after each unfolding.
fn turn_order(player_count: PlayerCount, lead: Size, unfoldings: Size) -> List<Int> {
  claim is_everyone(result, player_count)
  claim every position, seat in result {
    seat == seat_in_round(player_count, lead, unfoldings, position)
  }

  first = (lead + unfoldings) % player_count
  List.filled_by(player_count, i => (first + i) % player_count)
}

// A tie goes to whoever sets their dish latest in this round, since they have the least choice.
pub fn Game.last_place(self) -> Int {
  claim 0 <= result < @player_count
  claim every seat in 0..@player_count { @score(result) <= @score(seat) }

  // Everyone who sets their dish after that player has more points.
  claim any position in 0..@player_count {
    result == seat_in_round(@player_count, @lead, @unfoldings, position)
      and every later in position + 1..@player_count {
        @score(seat_in_round(@player_count, @lead, @unfoldings, later)) > @score(result)
      }
  }

  turn_order(@player_count, @lead, @unfoldings).reversed().min_by(seat => @score(seat)) else never
}

pub fn Game.free_squares(self) -> List<Square> {
  claim every square: Square {
    result.has(square) == (@blanket.has(square) and not @dishes.has(square))
  }

  claim not result.is_empty()

  // If every square had a dish, there would be as many dishes as squares.
  spec squares = @blanket.squares()
  prove if every square in squares { @dishes.has(square) } { squares.size <= @dishes.size } by {
    pigeonhole(squares, square => square, @dishes.keys())
  }

  @blanket.squares().filter(square => not @dishes.has(square))
}

pub fn Game.can_unfold(self, edge: Edge) -> Bool {
  @county.size.area().covers(@blanket.unfolded(edge))
}

pub fn Game.open_edges(self) -> List<Edge> { Edge.all.filter(edge => @can_unfold(edge)) }

pub fn Game.turn(self) -> Turn {
  claim (result is :over)
    == every edge: Edge { not @county.size.area().covers(@blanket.unfolded(edge)) }
  claim if result is :place(seat) { @waiting.first() == seat }
  claim if result is :unfold(seat) { @waiting.is_empty() and seat == @last_place() }

  if not Edge.all.any(edge => @can_unfold(edge)) { return :over }
  if @waiting.first() is some(seat) { :place(seat) } else { :unfold(@last_place()) }
}

pub fn Game.seat_to_move(self) -> Int? {
  claim match result {
    some(seat) =>
      0 <= seat < @player_count and (@turn() == :place(seat) or @turn() == :unfold(seat))
    none => @turn() is :over
  }

  match @turn() {
    :place(seat) | :unfold(seat) => seat
    :over => none
  }
}

// ## Moves

// Fails with a Refusal, and changes nothing, if the rules don't allow the move.
pub fn Game.play(edit self, seat: Int, move: Move) {
  claim succeeds == (old self).allows(seat, move)
  claim if fails { identical(self, old self) } else { @follows(old self, seat, move) }
  claim identical(@county, old @county)
    and @player_count == old @player_count
    and @lead == old @lead
  claim if succeeds { (old self).seat_to_move() == seat }
  claim keeps_villages_fed(old self, self)
  claim never panics

  // Nobody unfolds while a dish is still to come, or while they're ahead of another player.
  claim if succeeds and move is :unfold(_) {
    (old @waiting).is_empty()
      and every other in 0..@player_count { (old self).score(seat) <= (old self).score(other) }
  }

  match move {
    :place(square, food) => @place(seat, square, food)
    :unfold(edge) => @unfold(seat, edge)
  }
}

fn Game.place(edit self, seat: Int, square: Square, food: Food) {
  if @turn() is :over { fail Refusal.game_over }
  if not @waiting.has(seat) { fail Refusal.already_placed }
  if @waiting[0] != seat { fail Refusal.not_your_turn }
  if not @blanket.has(square) { fail Refusal.off_blanket }
  if @dishes.has(square) { fail Refusal.square_taken }

  @dishes[square] = Dish { food, owner: seat }
  _ = @waiting.remove(0)
}

fn Game.unfold(edit self, seat: Int, edge: Edge) {
  if @turn() is :over { fail Refusal.game_over }
  if not @waiting.is_empty() { fail Refusal.dishes_missing }
  if @last_place() != seat { fail Refusal.not_last }
  if not @can_unfold(edge) { fail Refusal.no_room }

  @dishes = with_copies(@dishes, @blanket, edge)
  @blanket = @blanket.unfolded(edge)
  @unfoldings += 1
  @last_edge = edge
  @waiting = turn_order(@player_count, @lead, @unfoldings)
}

fn with_copies(dishes: Map<Square, Dish>, blanket: Area, edge: Edge) -> Map<Square, Dish> {
  proved require county.CountySize.large.area().covers(blanket)  // So no sum overflows.
  proved require every square, _ in dishes { blanket.has(square) }
  claim are_copied(dishes, result, blanket, edge)
  claim every square, _ in result { blanket.unfolded(edge).has(square) }
  claim every _, dish in result { dishes.values().has(dish) }

  var doubled = copy dishes
  for square, dish in dishes {
    invariant doubled.size == 2 * dishes.size - _rest.size()
    invariant every filled, _ in doubled { blanket.unfolded(edge).has(filled) }
    invariant every near, original in dishes {
      landed = doubled.get(blanket.mirror(edge, near))
      doubled.get(near) == original
        and if _rest.has(near) { landed is none } else { landed == original }
    }

    doubled[blanket.mirror(edge, square)] = dish
  }

  doubled
}

// ## What the claims mean

// The seat that sets its dish at this position in this round, counting both from 0.
spec fn seat_in_round(player_count: PlayerCount, lead: Int, round: Int, position: Int) -> Int {
  (lead + round + position) % player_count
}

// Whether this is the game before its first move.
pub spec fn Game.is_start(self, county: County, player_count: PlayerCount, lead: Int) -> Bool {
  identical(@county, county)
    and @player_count == player_count
    and @lead == lead
    and @blanket == county.size.folded_blanket(player_count)
    and @dishes.size == 0
    and @unfoldings == 0
    and @last_edge is none
    and is_everyone(@waiting, player_count)
}

// Whether the rules let this seat make this move now.
pub spec fn Game.allows(self, seat: Int, move: Move) -> Bool {
  match move {
    :place(square, _) =>
      @turn() == :place(seat) and @blanket.has(square) and not @dishes.has(square)
    :unfold(edge) =>
      @turn() == :unfold(seat) and @county.size.area().covers(@blanket.unfolded(edge))
  }
}

// Whether this game is what the seat's move makes of `before`.
pub spec fn Game.follows(self, before: Game, seat: Int, move: Move) -> Bool {
  identical(@county, before.county)
    and @player_count == before.player_count
    and @lead == before.lead
    and match move {
      :place(square, food) => is_dish_set(before, self, square, Dish { food, owner: seat })
      :unfold(edge) => is_unfolded(before, self, edge)
    }
}

// The dish is on its square, its owner has had their turn, and nothing else has changed.
spec fn is_dish_set(before: Game, after: Game, square: Square, dish: Dish) -> Bool {
  after.dishes.get(square) == dish
    and (every other: Square {
      other == square or after.dishes.get(other) == before.dishes.get(other)
    })
    and before.waiting == [dish.owner] + after.waiting
    and after.blanket == before.blanket
    and after.unfoldings == before.unfoldings
    and after.last_edge == before.last_edge
}

// The blanket and its dishes have doubled across the edge, and a new round has begun.
spec fn is_unfolded(before: Game, after: Game, edge: Edge) -> Bool {
  after.blanket == before.blanket.unfolded(edge)
    and are_copied(before.dishes, after.dishes, before.blanket, edge)
    and is_everyone(after.waiting, after.player_count)
    and after.unfoldings == before.unfoldings + 1
    and after.last_edge == edge
}

// Each seat is listed exactly once.
spec fn is_everyone(seats: [Int], player_count: Int) -> Bool {
  seats.size == player_count and every seat: Int { seats.has(seat) == (0 <= seat < player_count) }
}

// Every dish is where it was, an equal one is on its mirror square, and there are no others.
spec fn are_copied(
  before: Map<Square, Dish>,
  after: Map<Square, Dish>,
  blanket: Area,
  edge: Edge,
) -> Bool {
  after.size == 2 * before.size and every square, dish in before {
    after.get(square) == dish and after.get(blanket.mirror(edge, square)) == dish
  }
}

// No village is taken from whoever fed it, or left hungry again.
spec fn keeps_villages_fed(before: Game, after: Game) -> Bool {
  every square: Square {
    before.fed_by(square) is none or after.fed_by(square) == before.fed_by(square)
  }
}
