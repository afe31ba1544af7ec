// The link by which a person takes a seat.
part of guests

// Whether the user can take up an invitation or a rematch. They only learn the picnic's id once
// they have.
pub type Welcome = open | seated(id: Text) | closed(reason: Text) | removed

fn welcome(user_id: Str, id: Str, picnic: Picnic) -> Welcome {
  if picnic.is_removed_by(user_id) { return :removed }
  if picnic.seat_of(user_id) is not none { return :seated(id) }
  if why_closed(picnic) is some(reason) { :closed(reason) } else { :open }
}

pub data Invitation { title: Text, is_match: Bool, guests: List<Guest>, welcome: Welcome }

export query invitation(user: User, db: State, code: Text) -> Invitation {
  claim if succeeds {
    any id: Text {
      db.saved_picnic(id) is some(saved)
        and saved.invitation == code
        and saved.title == result.title
        and saved.is_match == result.is_match
        and keeps_ids_private(result.guests, saved, user.id)
    }
  }

  claim if succeeds { names_differ(result.guests) }

  (id, picnic) = db.invited_to(code)
  Invitation {
    title: picnic.title,
    is_match: picnic.is_match,
    guests: list(db, picnic, user.id),
    welcome: welcome(user.id, id, picnic),
  }
}

pub const was_removed = "You've removed that picnic from your Results."

// Returns the picnic's id. Accepting twice, as from two tabs, takes one seat.
export mutation accept(edit db: State, edit tx: Tx, code: Text) -> Text {
  claim if succeeds {
    (old db).saved_picnic(result)?.invitation == code and db.may_open(tx.user_id, result)
  }

  claim if succeeds { db.changes_only(old db, result) }

  (id, picnic) = db.invited_to(code)
  if picnic.is_removed_by(tx.user_id) { fail calls.invalid(was_removed) }
  if picnic.seat_of(tx.user_id) is none {
    db.stamp_and_save(tx, id, joined_by(picnic, :person(tx.user_id)))
  }

  id
}

// For when the link has got out.
export mutation new_link(edit db: State, edit tx: Tx, id: Text) {
  claim succeeds
    == ((old db).saved_for_host(tx.user_id, id) is some(was) and was.stage is :gathering)

  // Only the link changes, so everyone keeps their seat.
  claim if succeeds {
    (old db).saved_picnic(id) is some(was)
      and db.saved_picnic(id) is some(now)
      and identical(now, Picnic {
        ..was,
        invitation: now.invitation,
        has_new_link: true,
        changed_at: tx.now,
      })
  }

  var picnic = db.being_arranged(tx.user_id, id)
  replace_link(edit picnic, edit tx)
  db.stamp_and_save(tx, id, picnic)
}

// From now on, it takes the new link to get a seat, even at a rematch.
fn replace_link(edit picnic: Picnic, edit tx: Tx) {
  picnic.invitation = tx.new_id()
  picnic.has_new_link = true
}
