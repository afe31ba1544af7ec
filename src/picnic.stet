// A picnic, as the server saves it.
import ../share/county { County, PlayerCount, max_players }
import ../share/game { Game, Move }
import ../share/history

pub type Title = Text
  where not it.is_blank() and it.char_count() <= 60, "Name your picnic, in up to 60 characters."

pub type RemarkText = Text
  where not it.is_blank() and it.char_count() <= 300, "Say something, in up to 300 characters."

// How many lines of chat a picnic has at once.
pub const max_remarks = 100

// Finished picnics are kept for good, so whoever has hosted this many that finished in the last 24
// hours can't host another.
pub const max_hosted_per_day = 50

pub data Remark { speaker_id: Text, text: RemarkText }

pub type Player = person(user_id: Text) | computer(name: Text)

// The final scores are kept so that listing old results doesn't mean replaying them.
pub type Stage = gathering | playing | finished(scores: List<Int>)

pub data Picnic {
  title: Title,
  host_id: Text,
  invitation: Text,  // Whoever has this code can take a seat.
  county: County,
  players: List<Player>,  // A player's position here is their seat.
  is_match: Bool = false,
  stage: Stage = :gathering,
  moves: List<Move> = [],
  rematch_of: Text? = none,  // The players of the picnic with this id can take a seat too.
  changed_at: Moment,
} where players.size <= max_players

pub fn Picnic.seat_of(self, user_id: Str) -> Int? {
  claim match result {
    some(seat) => @players.get(seat) == Player.person(user_id)
    none => not @players.has(:person(user_id))
  }

  @players.find(:person(user_id))
}

pub fn Picnic.is_full(self) -> Bool { @players.size >= max_players }

// The game as it stands, or none if it hasn't started.
pub fn Picnic.game(self) -> Game? {
  claim if @stage is not :gathering and PlayerCount.of(@players.size) is some(count) {
    identical(result, history.position(@county, count, 0, @moves))
  } else {
    result is none
  }

  if @stage is :gathering { return none }
  history.replay(@county, try PlayerCount.of(@players.size), 0, @moves)
}

pub fn Picnic.waits_for_computer(self) -> Bool {
  @stage is :playing and @game()?.seat_to_move() is some(seat) and @players[seat] is :computer(_)
}

pub fn Picnic.with_move(self, move: Move) -> Picnic {
  proved require @game() is some(game) and history.after(game, move) is not none
  claim identical(result, Picnic { ..self, moves: result.moves, stage: result.stage })
  claim result.moves == @moves + [move]
  claim @game() is some(game) and identical(result.game(), history.after(game, move))
  claim never panics

  var next = Picnic { ..self, moves: @moves + [move] }
  prove next.moves[..@moves.size] == @moves
  played = next.game() else panic("the move was checked")
  next.stage = if played.turn() is :over { :finished(played.scores()) } else { :playing }
  next
}
