// Who is at a picnic, and when there's a seat for one more. Each way to come or go is in a part, so
// that its calls keep their addresses under guests/.
part computer_guests
part departures
part invitations

import calls { Seen }
import server/backend { Tx, User }
import ./namesakes
import ./picnic { Picnic, Player }
import ./picnic_rules
import ./seat_names
import ./state { State }

// Seats and namesakes' numbers move up when someone leaves, so only `user_id` says who it is.
// It's none unless this is sent to the host before the start.
pub data Guest { key seat: Int, user_id: Text?, name: Text, is_host: Bool, is_computer: Bool }

pub spec fn names_differ(guests: [Guest]) -> Bool {
  every later in 0..guests.size {
    every earlier in 0..later {
      namesakes.compared(guests[earlier].name) != namesakes.compared(guests[later].name)
    }
  }
}

// Whether this list has no account ids, or is going to the picnic's host before the start.
pub spec fn keeps_ids_private(guests: [Guest], picnic: Picnic, sent_to: Str) -> Bool {
  every guest in guests {
    guest.user_id is none or (sent_to == picnic.host_id and picnic.stage is :gathering)
  }
}

pub fn list(db: State, picnic: Picnic, sent_to: Str) -> List<Guest> {
  claim names_differ(result)
  claim keeps_ids_private(result, picnic, sent_to)

  names = seat_names.current(db, picnic)
  List.filled_by(picnic.players.size, seat => match picnic.players[seat] {
    :person(id) => Guest {
      seat,
      user_id: if state.may_see_account_ids(sent_to, picnic) { id } else { none },
      name: names[seat],
      is_host: id == picnic.host_id,
      is_computer: false,
    }
    :computer(_) => Guest {
      seat,
      user_id: none,
      name: names[seat],
      is_host: false,
      is_computer: true,
    }
  })
}

const no_seats = "Every seat at this picnic is taken."

// Why nobody else can take a seat, or none if they can.
pub fn why_closed(picnic: Picnic) -> Text? {
  if picnic.stage is not :gathering { return "This picnic has already started." }
  if picnic.is_full() { return no_seats }
  none
}

pub fn joined_by(take picnic: Picnic, take player: Player) -> Picnic {
  if why_closed(picnic) is some(reason) { fail calls.invalid(reason) }
  picnic.players.push(player)
  picnic
}
