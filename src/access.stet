// Who may see and do what. Queries and mutations get their rows from these functions, and don't
// test the user themselves.
import server/backend { User }
import ./picnic { Picnic }
import ./state { State }

// The picnics at which the user has a seat, with their ids.
pub fn own_picnics(db: State, user: User) -> List<(Text, Picnic)> {
  db.picnics.all_with_key(it => it.player, user.id).to_list()
}
