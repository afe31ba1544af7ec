// How a guest goes, whether they leave or the host removes them. absences.stet has the third way.
part of guests

const host_stays = "The host can't leave, but can call the picnic off."

// Removing a person also replaces the link, or they could come straight back.
export mutation remove(edit db: State, edit tx: Tx, id: Text, seen: Seen<Guest>) {
  // No person loses their seat but the one whom the host was looking at.
  claim if succeeds {
    (old db).saved_picnic(id) is some(was) and every player in was.players {
      if player is :person(user_id) and seen.value.user_id != user_id { db.has_seat(user_id, id) }
    }
  }

  var picnic = db.being_arranged(tx.user_id, id)
  seat = seen.value.seat
  guest =
    list(db, picnic, tx.user_id).get(seat) else fail calls.invalid("That guest has already left.")
  seen.check_unchanged(guest)
  if guest.is_host { fail calls.invalid(host_stays) }
  if picnic.players.remove(seat) is :person(_) { replace_link(edit picnic, edit tx) }
  db.stamp_and_save(tx, id, picnic)
}

// During play, the computer takes over the seat, so that the others can finish.
export mutation leave(edit db: State, edit tx: Tx, id: Text) {
  claim succeeds
    == ((old db).has_seat(tx.user_id, id)
      and (old db).saved_picnic(id) is some(was)
      and was.host_id != tx.user_id
      and was.stage is not :finished(_))

  // State.invariants keeps this condition true of every saved picnic.
  claim if succeeds
      and (old db).saved_picnic(id) is some(was)
      and picnic_rules.nobody_sits_twice(was) {
    not db.has_seat(tx.user_id, id)
  }

  seated = db.seated(tx.user_id, id)
  if seated.is_host { fail calls.invalid(host_stays) }
  spec before = seated.picnic
  var picnic = seated.picnic
  match picnic.stage {
    :gathering => picnic.players = picnic.players.filter(player => player != :person(tx.user_id))
    :playing | :between_games(_) => picnic.players[seated.seat] = stand_in_for(db, tx.user_id)
    :finished(_) => fail calls.invalid("This picnic has already finished.")
  }

  prove if picnic_rules.nobody_sits_twice(before) { picnic_rules.nobody_sits_twice(picnic) }
  db.stamp_and_save(tx, id, picnic)
}

pub fn stand_in_for(db: State, user_id: Str) -> Player {
  :computer(seat_names.of_stand_in(db, user_id))
}
