// What a host does.
import calls
import server/backend { Tx }
import ../share/county { County, Food, min_players }
import ../share/grid { Square }
import ./picnic { Picnic, Title }
import ./state { State }

export mutation create(edit db: State, edit tx: Tx, county: County, title: Title) -> Text {
  id = tx.new_id()
  invitation = tx.new_id()
  picnic = Picnic {
    title,
    host_id: tx.user_id,
    invitation,
    county,
    players: [:person(tx.user_id)],
    changed_at: tx.now,
  }

  db.add_picnic(id, picnic)
  id
}

// Replaces the whole map.
export mutation lay_out(edit db: State, edit tx: Tx, id: Text, county: County) {
  db.save_picnic(tx, id, Picnic { ..db.being_arranged(tx.user_id, id), county })
}

// Puts a village that wants this food on the square, or clears the square if there's no food.
export mutation set_village(edit db: State, edit tx: Tx, id: Text, square: Square, wants: Food?) {
  var picnic = db.being_arranged(tx.user_id, id)
  picnic.county = picnic.county.with_village(square, wants)
    else fail calls.invalid("That square is outside the county.")
  db.save_picnic(tx, id, picnic)
}

export mutation start(edit db: State, edit tx: Tx, id: Text) {
  picnic = db.being_arranged(tx.user_id, id)
  if picnic.players.size < min_players {
    fail calls.invalid("A picnic needs at least two players. Invite someone first.")
  }

  if picnic.county.villages.size == 0 {
    fail calls.invalid("There's nobody to feed. Put a village on the map first.")
  }

  db.save_picnic(tx, id, Picnic { ..picnic, stage: :playing })
}

export mutation call_off(edit db: State, edit tx: Tx, id: Text) {
  if db.hosted(tx.user_id, id).stage is :finished(_) {
    fail calls.invalid("This picnic has finished, so its result stands.")
  }

  db.remove_picnic(id)
}
