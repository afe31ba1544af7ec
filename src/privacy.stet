// Proves that a stranger can learn nothing about a picnic from its id. Nothing calls this code.
import calls { Seen }
import error
import server/backend { Tx, User }
import ../share/county { County, Food }
import ../share/game { Move }
import ../share/grid { Square }
import ./absences
import ./guests { Guest }
import ./hosting
import ./matches
import ./picnic { RemarkText }
import ./picnics
import ./results
import ./state { State }
import ./talk
import ./turns

// Each export that takes a picnic's id, with its other arguments. Add a case for each new one.
pub type Request =
  | look
  | listen
  | say(text: RemarkText)
  | make_move(moves_seen: Int, move: Move, game_seen: Int)
  | next_game(game_seen: Int)
  | leave
  | play_again
  | set_match(is_match: Bool)
  | lay_out(county: County)
  | set_village(square: Square, wants: Food?)
  | add_computer
  | remove(seen: Seen<Guest>)
  | new_link
  | overdue_seat
  | give_seat(seat: Int)
  | start
  | call_off
  | remove_result

// Whatever their role, someone with no seat is refused. They're refused in just the same way on any
// other server where they have none, such as one where the picnic doesn't exist or was called off.
// That goes for a player who has removed it too, except that they may remove it again.
pub fn stranger_learns_nothing(
  db: State,
  other_db: State,
  edit tx: Tx,
  user: User,
  id: Text,
  request: Request,
) -> ProofOnly<Bool> fails nothing {
  claim result

  here = refusal(copy db, edit tx, user, id, request)
  elsewhere = refusal(copy other_db, edit tx, user, id, request)
  proof_only(
    if tx.user_id == user.id
        and (not db.has_seat(user.id, id)
          or (db.has_removed(user.id, id) and request is not :remove_result))
        and not other_db.has_seat(user.id, id) {
      here is not none and identical(here, elsewhere)
    }
  )
}

type Refusal = by_app(calls.CallError) | by_library(error.Error)

// Returns none if the request is accepted.
fn refusal(take db: State, edit tx: Tx, user: User, id: Text, request: Request) -> Refusal? {
  // allow(lost-edit): only the answer matters.
  send(edit db, edit tx, user, id, request) catch failure {
    return match failure {
      calls.CallError(reason) => Refusal.by_app(reason)
      error.Error(reason) => Refusal.by_library(reason)
    }
  }

  none
}

pub fn send(edit db: State, edit tx: Tx, user: User, id: Text, request: Request) {
  match request {
    :look => _ = picnics.one(user, db, id)
    :listen => _ = talk.recent(user, db, id)
    :say(text) => talk.say(edit db, edit tx, id, text)
    :make_move(moves_seen, move, game_seen) =>
      turns.make_move(edit db, edit tx, id, moves_seen, move, game_seen: game_seen)
    :next_game(game_seen) => matches.next_game(edit db, edit tx, id, game_seen)
    :leave => guests.leave(edit db, edit tx, id)
    :play_again => _ = hosting.play_again(edit db, edit tx, id)
    :set_match(is_match) => hosting.set_match(edit db, edit tx, id, is_match)
    :lay_out(county) => hosting.lay_out(edit db, edit tx, id, county)
    :set_village(square, wants) => hosting.set_village(edit db, edit tx, id, square, wants)
    :add_computer => guests.add_computer(edit db, edit tx, id)
    :remove(seen) => guests.remove(edit db, edit tx, id, seen)
    :new_link => guests.new_link(edit db, edit tx, id)
    :overdue_seat => _ = absences.overdue_seat(user, db, tx.now, id)
    :give_seat(seat) => absences.give_seat(edit db, edit tx, id, seat)
    :start => hosting.start(edit db, edit tx, id)
    :call_off => hosting.call_off(edit db, edit tx, id)
    :remove_result => results.remove(edit db, edit tx, id)
  }
}
