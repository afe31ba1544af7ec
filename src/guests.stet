// Who is at a picnic, and how they come and go.
import calls
import server/backend { Tx, User }
import ./account
import ./picnic { Picnic, Player }
import ./state { State }

pub data Guest { key seat: Int, name: Text, is_host: Bool, is_computer: Bool }

pub fn list(db: State, picnic: Picnic) -> List<Guest> {
  List.filled_by(picnic.players.size, seat => match picnic.players[seat] {
    :person(id) => Guest {
      seat,
      name: account.name_of(db, id),
      is_host: id == picnic.host_id,
      is_computer: false,
    }
    :computer(name) => Guest { seat, name, is_host: false, is_computer: true }
  })
}

// Whether the user can take up an invitation. They only learn the picnic's id once they have.
pub type Welcome = open | seated(id: Text) | closed(reason: Text)

pub data Invitation { title: Text, guests: List<Guest>, welcome: Welcome }

export query invitation(user: User, db: State, code: Text) -> Invitation {
  (id, picnic) = db.invited_to(code)
  welcome: Welcome = if picnic.seat_of(user.id) is not none {
    :seated(id)
  } else if why_closed(picnic) is some(reason) {
    :closed(reason)
  } else {
    :open
  }

  Invitation { title: picnic.title, guests: list(db, picnic), welcome }
}

// Returns the picnic's id. Accepting twice, as from two tabs, takes one seat.
export mutation accept(edit db: State, edit tx: Tx, code: Text) -> Text {
  (id, picnic) = db.invited_to(code)
  if picnic.seat_of(tx.user_id) is none {
    db.save_picnic(tx, id, joined_by(picnic, :person(tx.user_id)))
  }

  id
}

fn why_closed(picnic: Picnic) -> Text? {
  if picnic.stage is not :gathering { return "This picnic has already started." }
  if picnic.is_full() { return "Every seat at this picnic is taken." }
  none
}

fn joined_by(take picnic: Picnic, take player: Player) -> Picnic {
  if why_closed(picnic) is some(reason) { fail calls.invalid(reason) }
  picnic.players.push(player)
  picnic
}
