// Who is at a picnic, and how they come and go.
import calls { Seen }
import server/backend { Tx, User }
import ./namesakes
import ./picnic { Picnic, Player }
import ./picnic_rules
import ./seat_names
import ./state { State }

// Seats and namesakes' numbers move up when someone leaves, so only `user_id` says who it is.
// It's none unless this is sent to the host before the start.
pub data Guest { key seat: Int, user_id: Text?, name: Text, is_host: Bool, is_computer: Bool }

pub spec fn names_differ(guests: [Guest]) -> Bool {
  every later in 0..guests.size {
    every earlier in 0..later {
      namesakes.compared(guests[earlier].name) != namesakes.compared(guests[later].name)
    }
  }
}

// Whether this list has no account ids, or is going to the picnic's host before the start.
pub spec fn keeps_ids_private(guests: [Guest], picnic: Picnic, sent_to: Str) -> Bool {
  every guest in guests {
    guest.user_id is none or (sent_to == picnic.host_id and picnic.stage is :gathering)
  }
}

pub fn list(db: State, picnic: Picnic, sent_to: Str) -> List<Guest> {
  claim names_differ(result)
  claim keeps_ids_private(result, picnic, sent_to)

  names = seat_names.current(db, picnic)
  List.filled_by(picnic.players.size, seat => match picnic.players[seat] {
    :person(id) => Guest {
      seat,
      user_id: if state.may_see_account_ids(sent_to, picnic) { id } else { none },
      name: names[seat],
      is_host: id == picnic.host_id,
      is_computer: false,
    }
    :computer(_) => Guest {
      seat,
      user_id: none,
      name: names[seat],
      is_host: false,
      is_computer: true,
    }
  })
}

// Whether the user can take up an invitation or a rematch. They only learn the picnic's id once
// they have.
pub type Welcome = open | seated(id: Text) | closed(reason: Text) | removed

fn welcome(user_id: Str, id: Str, picnic: Picnic) -> Welcome {
  if picnic.is_removed_by(user_id) { return :removed }
  if picnic.seat_of(user_id) is not none { return :seated(id) }
  if why_closed(picnic) is some(reason) { :closed(reason) } else { :open }
}

pub data Invitation { title: Text, is_match: Bool, guests: List<Guest>, welcome: Welcome }

export query invitation(user: User, db: State, code: Text) -> Invitation {
  claim if succeeds {
    any id: Text {
      db.saved_picnic(id) is some(saved)
        and saved.invitation == code
        and saved.title == result.title
        and saved.is_match == result.is_match
        and keeps_ids_private(result.guests, saved, user.id)
    }
  }

  claim if succeeds { names_differ(result.guests) }

  (id, picnic) = db.invited_to(code)
  Invitation {
    title: picnic.title,
    is_match: picnic.is_match,
    guests: list(db, picnic, user.id),
    welcome: welcome(user.id, id, picnic),
  }
}

// Returns the picnic's id. Accepting twice, as from two tabs, takes one seat.
export mutation accept(edit db: State, edit tx: Tx, code: Text) -> Text {
  claim if succeeds {
    (old db).saved_picnic(result)?.invitation == code and db.may_open(tx.user_id, result)
  }

  claim if succeeds { db.changes_only(old db, result) }

  (id, picnic) = db.invited_to(code)
  if picnic.is_removed_by(tx.user_id) { fail calls.invalid(was_removed) }
  if picnic.seat_of(tx.user_id) is none {
    db.save_picnic(tx, id, joined_by(picnic, :person(tx.user_id)))
  }

  id
}

const computer_names: List<Text> = [
  "Aunt Mabel", "The Vicar", "Farmer Giles", "Miss Pym", "Major Crumb",
]

// A stand-in for someone who left doesn't count.
pub fn is_computer_guest(player: Player) -> Bool {
  player is :computer(name) and computer_names.has(name)
}

export mutation add_computer(edit db: State, edit tx: Tx, id: Text) {
  picnic = db.being_arranged(tx.user_id, id)
  name = computer_names.first_where(it => not picnic.players.has(:computer(it)))
    else fail calls.invalid(no_seats)
  db.save_picnic(tx, id, joined_by(picnic, :computer(name)))
}

// Removing a person also closes the ways in that they know, or they could come straight back.
export mutation remove(edit db: State, edit tx: Tx, id: Text, seen: Seen<Guest>) {
  // No person loses their seat but the one whom the host was looking at.
  claim if succeeds {
    (old db).saved_picnic(id) is some(was) and every player in was.players {
      if player is :person(user_id) and seen.value.user_id != user_id { db.has_seat(user_id, id) }
    }
  }

  var picnic = db.being_arranged(tx.user_id, id)
  seat = seen.value.seat
  guest =
    list(db, picnic, tx.user_id).get(seat) else fail calls.invalid("That guest has already left.")
  seen.check_unchanged(guest)
  if guest.is_host { fail calls.invalid(host_stays) }
  if picnic.players.remove(seat) is :person(_) { close_ways_in(edit picnic, edit tx) }
  db.save_picnic(tx, id, picnic)
}

// For when the link has got out.
export mutation new_link(edit db: State, edit tx: Tx, id: Text) {
  claim succeeds
    == ((old db).saved_for_host(tx.user_id, id) is some(was) and was.stage is :gathering)

  // Only the ways in change, so everyone keeps their seat.
  claim if succeeds {
    (old db).saved_picnic(id) is some(was)
      and db.saved_picnic(id) is some(now)
      and identical(now, Picnic {
        ..was,
        invitation: now.invitation,
        has_new_link: true,
        changed_at: tx.now,
      })
  }

  var picnic = db.being_arranged(tx.user_id, id)
  close_ways_in(edit picnic, edit tx)
  db.save_picnic(tx, id, picnic)
}

// From now on, it takes the new link to get a seat, even at a rematch.
fn close_ways_in(edit picnic: Picnic, edit tx: Tx) {
  picnic.invitation = tx.new_id()
  picnic.has_new_link = true
}

// During play, the computer takes over the seat, so that the others can finish.
export mutation leave(edit db: State, edit tx: Tx, id: Text) {
  claim succeeds
    == ((old db).has_seat(tx.user_id, id)
      and (old db).saved_picnic(id) is some(was)
      and was.host_id != tx.user_id
      and was.stage is not :finished(_))

  // State.invariants keeps this condition true of every saved picnic.
  claim if succeeds
      and (old db).saved_picnic(id) is some(was)
      and picnic_rules.nobody_sits_twice(was) {
    not db.has_seat(tx.user_id, id)
  }

  seated = db.seated(tx.user_id, id)
  if seated.is_host { fail calls.invalid(host_stays) }
  spec before = seated.picnic
  var picnic = seated.picnic
  match picnic.stage {
    :gathering => picnic.players = picnic.players.filter(player => player != :person(tx.user_id))
    :playing | :between_games(_) => picnic.players[seated.seat] = stand_in_for(db, tx.user_id)
    :finished(_) => fail calls.invalid("This picnic has already finished.")
  }

  prove if picnic_rules.nobody_sits_twice(before) { picnic_rules.nobody_sits_twice(picnic) }
  db.save_picnic(tx, id, picnic)
}

pub fn stand_in_for(db: State, user_id: Str) -> Player {
  :computer(seat_names.of_stand_in(db, user_id))
}

const no_seats = "Every seat at this picnic is taken."
pub const was_removed = "You've removed that picnic from your Results."
const host_stays = "The host can't leave, but can call the picnic off."

pub fn why_closed(picnic: Picnic) -> Text? {
  if picnic.stage is not :gathering { return "This picnic has already started." }
  if picnic.is_full() { return no_seats }
  none
}

pub fn joined_by(take picnic: Picnic, take player: Player) -> Picnic {
  if why_closed(picnic) is some(reason) { fail calls.invalid(reason) }
  picnic.players.push(player)
  picnic
}
