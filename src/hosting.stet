// What a host does.
import calls
import server/backend { Tx }
import ../share/county { County, Food }
import ../share/grid { Square }
import ./picnic { Picnic, Title }
import ./state { State }

export mutation create(edit db: State, edit tx: Tx, county: County, title: Title) -> Text {
  id = tx.new_id()
  invitation = tx.new_id()
  picnic = Picnic {
    title,
    host_id: tx.user_id,
    invitation,
    county,
    players: [:person(tx.user_id)],
    changed_at: tx.now,
  }

  db.add_picnic(id, picnic)
  id
}

// Replaces the whole map.
export mutation lay_out(edit db: State, edit tx: Tx, id: Text, county: County) {
  db.save_picnic(tx, id, Picnic { ..db.hosted(tx.user_id, id), county })
}

// Puts a village that wants this food on the square, or clears the square if there's no food.
export mutation set_village(edit db: State, edit tx: Tx, id: Text, square: Square, wants: Food?) {
  var picnic = db.hosted(tx.user_id, id)
  picnic.county = picnic.county.with_village(square, wants)
    else fail calls.invalid("That square is outside the county.")
  db.save_picnic(tx, id, picnic)
}

export mutation call_off(edit db: State, edit tx: Tx, id: Text) {
  _ = db.hosted(tx.user_id, id)
  db.remove_picnic(id)
}
