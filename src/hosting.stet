// What a host does.
part rematches

import calls
import server/backend { Tx }
import ../share/county { County, Food, min_players, scattered }
import ../share/grid { Square }
import ./guests { Welcome }
import ./picnic { Picnic, Title, max_hosted_per_day }
import ./state { Seated, State }

// The first screen draws every unfinished picnic.
const max_unfinished = 20

export mutation create(edit db: State, edit tx: Tx, county: County, title: Title) -> Text {
  claim succeeds
    == ((old db).hosting_count(tx.user_id) < max_unfinished
      and (old db).hosted_in_last_day(tx.user_id, tx.now) < max_hosted_per_day)

  picnic = new_picnic(db, edit tx, title, county)
  db.add_picnic(edit tx, picnic)
}

fn new_picnic(db: State, edit tx: Tx, title: Title, county: County) -> Picnic {
  if db.hosted_in_last_day(tx.user_id, tx.now) >= max_hosted_per_day {
    fail calls.invalid(
      "You've hosted {max_hosted_per_day} or more picnics that finished in the last 24 hours, "
        + "counting each game of a match. You can host again later."
    )
  }

  if db.hosting_count(tx.user_id) >= max_unfinished {
    fail calls.invalid(
      "You're hosting {max_unfinished} picnics already. Finish one, or call one off."
    )
  }

  invitation = tx.new_id()
  Picnic {
    title,
    host_id: tx.user_id,
    invitation,
    county,
    players: [:person(tx.user_id)],
    changed_at: tx.now,
  }
}

// Chooses between one game and a match.
export mutation set_match(edit db: State, edit tx: Tx, id: Text, is_match: Bool) {
  claim succeeds
    == ((old db).saved_for_host(tx.user_id, id) is some(was) and was.stage is :gathering)
  claim if succeeds {
    (old db).saved_picnic(id) is some(was)
      and identical(db.saved_picnic(id), some(Picnic { ..was, is_match, changed_at: tx.now }))
  }

  db.stamp_and_save(tx, id, Picnic { ..db.being_arranged(tx.user_id, id), is_match })
}

// Replaces the whole map.
export mutation lay_out(edit db: State, edit tx: Tx, id: Text, county: County) {
  db.stamp_and_save(tx, id, Picnic { ..db.being_arranged(tx.user_id, id), county })
}

// Puts a village that wants this food on the square, or clears the square if there's no food.
export mutation set_village(edit db: State, edit tx: Tx, id: Text, square: Square, wants: Food?) {
  var picnic = db.being_arranged(tx.user_id, id)
  picnic.county = picnic.county.with_village(square, wants)
    else fail calls.invalid("That square is outside the county.")
  db.stamp_and_save(tx, id, picnic)
}

export mutation start(edit db: State, edit tx: Tx, id: Text) {
  claim succeeds
    == ((old db).saved_for_host(tx.user_id, id) is some(was)
      and was.stage is :gathering
      and was.players.size >= 2
      and was.county.villages.size >= 1)

  // Play begins with the guests and the county that the host arranged.
  claim if succeeds {
    (old db).saved_picnic(id) is some(was)
      and identical(
        db.saved_picnic(id),
        some(Picnic { ..was, stage: :playing, changed_at: tx.now }),
      )
  }

  picnic = db.being_arranged(tx.user_id, id)
  if picnic.players.size < min_players {
    fail calls.invalid("A picnic needs at least two players. Invite someone first.")
  }

  if picnic.county.villages.size == 0 {
    fail calls.invalid("There's nobody to feed. Put a village on the map first.")
  }

  db.stamp_and_save(tx, id, Picnic { ..picnic, stage: :playing })
}

export mutation call_off(edit db: State, edit tx: Tx, id: Text) {
  claim succeeds
    == ((old db).saved_for_host(tx.user_id, id) is some(was) and was.stage is not :finished(_))
  claim if succeeds { db.saved_picnic(id) is none }
  claim db.changes_only(old db, id)

  if db.hosted(tx.user_id, id).stage is :finished(_) {
    fail calls.invalid("This picnic has finished, so its result stands.")
  }

  db.remove_picnic(id)
}
