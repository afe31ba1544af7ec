// What the host can do about a guest who has gone away on their turn.
import calls
import server/backend { Tx }
import ./guests
import ./picnic { Picnic }
import ./state { State }

// The seat goes to the computer just as if its guest had left.
export mutation give_seat(edit db: State, edit tx: Tx, id: Text, seat: Int) {
  claim succeeds
    == ((old db).saved_for_host(tx.user_id, id) is some(was)
      and was.stage is :playing
      and was.game()?.seat_to_move() == seat
      and was.players[seat] is :person(guest_id)
      and guest_id != was.host_id
      and tx.now - was.changed_at >= 10m)

  // The computer has that seat, everyone else keeps theirs, and the game is as it was.
  claim if succeeds {
    (old db).saved_picnic(id) is some(was)
      and db.saved_picnic(id) is some(now)
      and identical(now, Picnic { ..was, players: now.players, changed_at: tx.now })
      and every other, player in was.players {
        if other == seat {
          now.players[other] is :computer(_)
        } else {
          now.players[other] == player
        }
      }
  }

  claim db.changes_only(old db, id)

  var picnic = db.hosted(tx.user_id, id)
  (awaited, guest_id) = picnic.awaited_guest() else fail calls.invalid(not_their_turn)
  if awaited != seat { fail calls.invalid(not_their_turn) }
  if picnic.wait_left(tx.now) > 0s {
    fail calls.invalid("Their turn hasn't waited ten minutes, so they keep their seat.")
  }

  picnic.players[seat] = guests.stand_in_for(db, guest_id)
  db.save_picnic(tx, id, picnic)
}

const not_their_turn = "You can only give away the seat of the guest whose turn it is."
