// A picnic, as the server saves it.

pub type Title = Text
  where not it.is_blank() and it.char_count() <= 60, "Name your picnic, in up to 60 characters."

pub type Player = person(user_id: Text) | computer(name: Text)

pub data Picnic {
  title: Title,
  host_id: Text,
  players: List<Player>,  // A player's position here is their seat.
  changed_at: Moment,
}

pub fn Picnic.seat_of(self, user_id: Str) -> Int? {
  @players.find_where(player => player is :person(id) and id == user_id)
}
