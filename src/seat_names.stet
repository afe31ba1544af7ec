// What a picnic calls the people who are at it, and those who have left.
import ./account
import ./namesakes
import ./picnic { Picnic, Player }
import ./state { State }

// What each seat is called, wherever it's shown.
pub fn current(db: State, picnic: Picnic) -> List<Text> {
  namesakes.numbered(picnic.players.map(player => match player {
    :person(id) => shown_name(db, id)
    :computer(name) => namesakes.tidied(name)
  }))
}

// What to call the players of a game that's over. Whoever has left since still made its moves.
pub fn in_past_game(db: State, picnic: Picnic, players: [Player]) -> List<Text> {
  names = current(db, picnic)
  namesakes.numbered(List.filled_by(players.size, seat => match players[seat] {
    :person(id) if picnic.seat_of(id) is none => of_leaver(db, id)
    else => copy names[seat]
  }))
}

pub fn of_leaver(db: State, user_id: Str) -> Text { "{shown_name(db, user_id)} (left)" }

pub fn of_stand_in(db: State, user_id: Str) -> Text { "{shown_name(db, user_id)}'s stand-in" }

fn shown_name(db: State, user_id: Str) -> Text { namesakes.tidied(account.name_of(db, user_id)) }
