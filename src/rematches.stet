// A picnic's rematch, which any of its players may start or join.
//
// A call's address has its module's name, and tabs that are open during a deploy go on calling
// hosting/play_again. So this is a part of hosting, and not a module of its own.
part of hosting

// The first player who asks hosts the rematch. Each of the others gets a seat only when they ask
// too, so that nobody who has gone home holds it up. Returns the rematch's id.
export mutation play_again(edit db: State, edit tx: Tx, id: Text) -> Text {
  // If there's a rematch, that's where this leads, and a new link keeps out whoever has no seat.
  claim every next_id: Text {
    if succeeds and (old db).saved_picnic(next_id) is some(next) and next.rematch_of == id {
      result == next_id
        and db.changes_only(old db, next_id)
        and (not next.has_new_link or next.players.has(:person((old tx).user_id)))
    }
  }

  seated = db.seated(tx.user_id, id)
  if seated.picnic.stage is not :finished(_) { fail calls.invalid("Finish this picnic first.") }
  (rematch_id, rematch) = db.rematch(seated) else return host_rematch(edit db, edit tx, seated)
  match admission(tx.user_id, rematch) {
    :open => db.stamp_and_save(tx, rematch_id, guests.joined_by(rematch, :person(tx.user_id)))
    :seated => {}
    :removed => fail calls.invalid(guests.was_removed)
    :too_late(reason) => fail calls.invalid(reason)
    :needs_link => fail calls.invalid(ask_for_link)
  }

  rematch_id
}

// It's the same kind of picnic, on a new map, with the same computer guests.
fn host_rematch(edit db: State, edit tx: Tx, seated: Seated) -> Text {
  last = seated.picnic
  var picnic = new_picnic(db, edit tx, last.title, scattered(last.county.size, tx.now.ms()))
  picnic.players.append(last.players.filter(player => guests.is_computer_guest(player)))
  picnic.is_match = last.is_match
  picnic.rematch_of = seated.id
  db.add_picnic(edit tx, picnic)
}

// What the earlier picnic's screen offers this player.
pub fn rematch_welcome(user_id: Str, rematch_id: Str, rematch: Picnic) -> Welcome {
  match admission(user_id, rematch) {
    :open => :open
    :seated => :seated(rematch_id)
    :removed => :removed
    :too_late(_) => :closed("The rematch is full, or has started without you.")
    :needs_link => :closed(ask_for_link)
  }
}

// How things stand for a player who comes from the earlier picnic, and so has no link. The screen
// and `play_again` both go by this, so the button is offered exactly when it would work.
type Admission = open | seated | removed | too_late(reason: Text) | needs_link

fn admission(user_id: Str, rematch: Picnic) -> Admission {
  if rematch.is_removed_by(user_id) { return :removed }
  if rematch.seat_of(user_id) is not none { return :seated }

  // This comes first, since a link is of no use once the rematch is full or has started.
  if guests.why_closed(rematch) is some(reason) { return :too_late(reason) }
  if rematch.has_new_link { :needs_link } else { :open }
}

const ask_for_link = "Ask the rematch's host for its link."
