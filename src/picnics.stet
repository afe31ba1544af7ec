// Hosting a picnic, and reading the ones that the user is at.
import server/backend { Tx, User }
import ./access
import ./picnic { Picnic, Title }
import ./state { State }

pub data Summary { key id: Text, title: Text }

export mutation host(user: User, edit db: State, edit tx: Tx, title: Title) -> Text {
  id = tx.new_id()
  db.picnics.insert(id, Picnic {
    title,
    host_id: user.id,
    players: [:person(user.id)],
    changed_at: tx.now,
  })

  id
}

export query mine(user: User, db: State) -> List<Summary> {
  access.own_picnics(db, user).map(((id, picnic)) => Summary { id, title: picnic.title })
}
