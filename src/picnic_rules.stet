// How a saved picnic may change. State.rules asks these about every change, whatever made it.
// `before` is none for a picnic that's being added, and `after` for one that's being removed.
import ./picnic { Picnic, Player }

pub fn only_host_arranges(before: Picnic?, after: Picnic?, user_id: Str) -> Bool {
  was = before else return after is none or after?.host_id == user_id
  now = after else return was.host_id == user_id
  if now.host_id != was.host_id { return false }
  was.host_id == user_id
    or (now.county == was.county and others(was, user_id) == others(now, user_id))
}

fn others(picnic: Picnic, user_id: Str) -> List<Player> {
  picnic.players.filter(player => player != :person(user_id))
}
