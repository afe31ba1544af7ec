// A picnic, as the server saves it.
import ../share/county { County, max_players }

pub type Title = Text
  where not it.is_blank() and it.char_count() <= 60, "Name your picnic, in up to 60 characters."

pub type Player = person(user_id: Text) | computer(name: Text)

pub data Picnic {
  title: Title,
  host_id: Text,
  invitation: Text,  // Whoever has this code can take a seat.
  county: County,
  players: List<Player>,  // A player's position here is their seat.
  changed_at: Moment,
} where players.size <= max_players

pub fn Picnic.seat_of(self, user_id: Str) -> Int? { @players.find(:person(user_id)) }

pub fn Picnic.is_full(self) -> Bool { @players.size >= max_players }
