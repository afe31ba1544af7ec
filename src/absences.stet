// What the host can do about a guest who has gone away on their turn.
import calls
import server/backend { Now, Tx, User }
import ./guests
import ./picnic { Picnic }
import ./state { State }

// The seat that the host may give away now, if there is one. A page asks again every two seconds
// for a query that takes `now`, so this is kept apart from the picnic's details, which are large.
export query overdue_seat(user: User, db: State, now: Now, id: Text) -> Int? {
  claim succeeds == (db.may_open(user.id, id) and db.saved_for_host(user.id, id) is not none)
  claim if succeeds {
    db.saved_picnic(id) is some(saved)
      and every seat: Int { (result == seat) == is_overdue(saved, seat, now) }
  }

  picnic = db.hosted(user.id, id)
  if not picnic.has_waited_long(now) { return none }
  (seat, _) = try picnic.awaited_guest()
  seat
}

// The seat goes to the computer just as if its guest had left.
export mutation give_seat(edit db: State, edit tx: Tx, id: Text, seat: Int) {
  claim succeeds
    == ((old db).saved_for_host(tx.user_id, id) is some(was) and is_overdue(was, seat, tx.now))

  // The computer has that seat, everyone else keeps theirs, and the game is as it was.
  claim if succeeds {
    (old db).saved_picnic(id) is some(was)
      and db.saved_picnic(id) is some(now)
      and identical(now, Picnic { ..was, players: now.players, changed_at: tx.now })
      and every other, player in was.players {
        if other == seat {
          now.players[other] is :computer(_)
        } else {
          now.players[other] == player
        }
      }
  }

  claim db.changes_only(old db, id)

  var picnic = db.hosted(tx.user_id, id)
  (awaited, guest_id) = picnic.awaited_guest() else fail calls.invalid(not_their_turn)
  if awaited != seat { fail calls.invalid(not_their_turn) }
  if not picnic.has_waited_long(tx.now) {
    fail calls.invalid("Their turn hasn't waited ten minutes, so they keep their seat.")
  }

  picnic.players[seat] = guests.stand_in_for(db, guest_id)
  db.stamp_and_save(tx, id, picnic)
}

const not_their_turn = "You can only give away the seat of the guest whose turn it is."

// Whether this is a guest's seat, and their turn has waited ten minutes. It shares nothing with
// `Picnic.has_waited_long`, so that one slip can't change both.
spec fn is_overdue(picnic: Picnic, seat: Int, now: Moment) -> Bool {
  wait_began_at = picnic.changed_at
  picnic.stage is :playing
    and picnic.game()?.seat_to_move() == seat
    and picnic.players[seat] is :person(guest_id)
    and guest_id != picnic.host_id
    and now - wait_began_at >= 10m
}
