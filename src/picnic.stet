// A picnic, as the server saves it.
import ../share/county { County, PlayerCount, max_players }
import ../share/game { Game, Move }
import ../share/history

pub type Title = Text
  where not it.is_blank() and it.char_count() <= 60, "Name your picnic, in up to 60 characters."

pub type RemarkText = Text
  where not it.is_blank() and it.char_count() <= 300, "Say something, in up to 300 characters."

// How many lines of chat a picnic has at once.
pub const max_remarks = 100

// Finished picnics are kept for good, so whoever has hosted this many that finished in the last 24
// hours can't host another. A match counts as its number of games.
pub const max_hosted_per_day = 50

// Once a guest's turn has waited this long, the host may give their seat to the computer.
const patience = 10m

pub data Remark { speaker_id: Text, text: RemarkText }

pub type Player = person(user_id: Text) | computer(name: Text)

// The scores are those of the game that has just ended. They're kept so that listing old results
// doesn't mean replaying them.
pub type Stage =
  | gathering
  | playing
  | between_games(scores: List<Int>)
  | finished(scores: List<Int>)

// A game that's over, with whoever was seated when it ended.
pub data PastGame { county: County, moves: List<Move>, players: List<Player>, scores: List<Int> }

// `county` and `moves` are those of the latest game. A later game's map isn't made until it begins,
// so there's none to give away.
pub data Picnic {
  title: Title,
  host_id: Text,
  invitation: Text,  // Whoever has this code can take a seat.
  county: County,
  players: List<Player>,  // A player's position here is their seat.
  is_match: Bool = false,
  stage: Stage = :gathering,
  moves: List<Move> = [],
  earlier_games: List<PastGame> = [],
  seated_at_game_end: List<Player> = [],  // For between games, when someone may leave.
  rematch_of: Text? = none,  // The id of the picnic before it, whose players need no link.
  has_new_link: Bool = false,  // Once the first link has been replaced, they do.
  removed_by: List<Text> = [],  // The ids of those who have removed it from their own Results.

  // When it was last saved by `State.stamp_and_save`, which the first screen shows and sorts by.
  // Three other times are read from it, so a change that sets it moves those too:
  // - during play, when the wait for this turn began (`waiting_since`),
  // - and so when a computer guest moves (`computer_moves_at` in computer_turns.stet);
  // - once it's over, when it finished, which orders Results and counts towards the daily limit
  //   (`finished_at`).
  changed_at: Moment,
} where players.size <= max_players

pub fn Picnic.seat_of(self, user_id: Str) -> Int? {
  claim match result {
    some(seat) => @players.get(seat) == Player.person(user_id)
    none => not @players.has(:person(user_id))
  }

  @players.find(:person(user_id))
}

// Whether the user played in it to the end, and has since removed it from their Results. They keep
// their seat, so that it stays as it was for everyone else.
pub fn Picnic.is_removed_by(self, user_id: Str) -> Bool {
  @stage is :finished(_) and @players.has(:person(user_id)) and @removed_by.has(user_id)
}

pub spec fn Picnic.is_in_results_of(self, user_id: Str) -> Bool {
  @stage is :finished(_) and @players.has(:person(user_id)) and not @removed_by.has(user_id)
}

pub fn Picnic.is_full(self) -> Bool { @players.size >= max_players }

pub fn Picnic.game_count(self) -> Int {
  if @is_match { @players.size } else { 1 }
}

// Which game is the latest, counting from 0. It's also the seat that leads that game.
pub fn Picnic.game_index(self) -> Size { @earlier_games.size }

pub fn Picnic.is_at_last_game(self) -> Bool { @game_index() + 1 == @game_count() }

// The latest game, if it's over.
pub fn Picnic.ended_game(self) -> PastGame? {
  match @stage {
    :gathering | :playing => none
    :between_games(scores) => PastGame {
      county: @county,
      moves: @moves,
      players: @seated_at_game_end,
      scores,
    }
    :finished(scores) => PastGame { county: @county, moves: @moves, players: @players, scores }
  }
}

pub fn Picnic.games_over(self) -> List<PastGame> {
  if @ended_game() is some(ended) { @earlier_games + [ended] } else { @earlier_games }
}

// The seats' scores in each game that's over. This copies no map, as a player may have thousands.
pub fn Picnic.final_scores(self) -> List<List<Int>> {
  claim result == @games_over().map(past => past.scores)

  var all = @earlier_games.map(past => past.scores)
  if @stage is :between_games(scores) | :finished(scores) { all.push(scores) }
  all
}

// The latest game as it stands, or none if it hasn't started.
pub fn Picnic.game(self) -> Game? {
  claim if @stage is not :gathering and PlayerCount.of(@players.size) is some(count) {
    identical(result, history.position(@county, count, @game_index(), @moves))
  } else {
    result is none
  }

  if @stage is :gathering { return none }
  history.replay(@county, try PlayerCount.of(@players.size), @game_index(), @moves)
}

pub fn Picnic.waits_for_computer(self) -> Bool {
  @stage is :playing and @game()?.seat_to_move() is some(seat) and @players[seat] is :computer(_)
}

// The seat and the id of the person whose turn it is, unless that's the host.
pub fn Picnic.awaited_guest(self) -> (Int, Text)? {
  if @stage is not :playing { return none }
  seat = try @game()?.seat_to_move()
  if @players[seat] is :person(id) and id != @host_id { (seat, id) } else { none }
}

// When the wait for the current turn began, or none if it's nobody's turn.
pub fn Picnic.waiting_since(self) -> Moment? {
  if @stage is :playing { @changed_at } else { none }
}

pub fn Picnic.has_waited_long(self, now: Moment) -> Bool {
  @waiting_since() is some(start) and now - start >= patience
}

// When its last game ended, or none if that hasn't happened.
pub fn Picnic.finished_at(self) -> Moment? {
  if @stage is :finished(_) { @changed_at } else { none }
}

pub fn Picnic.with_move(self, move: Move) -> Picnic {
  proved require @game() is some(game) and history.after(game, move) is not none
  claim identical(result, Picnic {
    ..self,
    moves: result.moves,
    stage: result.stage,
    seated_at_game_end: result.seated_at_game_end,
  })

  claim result.moves == @moves + [move]
  claim @game() is some(game) and identical(result.game(), history.after(game, move))
  claim never panics

  var next = Picnic { ..self, moves: @moves + [move] }
  prove next.moves[..@moves.size] == @moves
  played = next.game() else panic("the move was checked")
  if played.turn() is not :over {
    next.stage = :playing
  } else if @is_at_last_game() {
    next.stage = :finished(played.scores())
  } else {
    next.stage = :between_games(played.scores())
    next.seated_at_game_end = @players
  }

  next
}

pub fn Picnic.with_next_game(self, seed: Int) -> Picnic {
  proved require @stage is :between_games(_)

  Picnic {
    ..self,
    earlier_games: @games_over(),
    county: @county.shuffled(seed),
    moves: [],
    stage: :playing,
    seated_at_game_end: [],
  }
}
