// How far a picnic has got, worked out from what the server sends.
import ../../share/county { PlayerCount, min_players }
import ../../share/game { Game }
import ../../share/history
import ../../src/picnics { Details }
import ./words

pub fn names(picnic: Details) -> List<Text> { picnic.guests.map(guest => copy guest.name) }

// A host who is still alone is shown the blanket for two.
pub fn game_after(picnic: Details, move_count: Int) -> Game {
  player_count = PlayerCount.of(picnic.guests.size) else min_players
  history.replay(picnic.county, player_count, picnic.earlier_games.size, picnic.moves[..move_count])
    else panic("the server saves only legal moves")
}

pub fn current_game(picnic: Details) -> Game { game_after(picnic, picnic.moves.size) }

pub fn is_my_turn(picnic: Details, game: Game) -> Bool {
  picnic.stage is :playing and game.seat_to_move() == picnic.my_seat
}

// What the picnic is waiting for, or how it ended.
pub fn headline(picnic: Details, game: Game) -> Text {
  if picnic.stage is :gathering { return "Gathering guests" }
  match game.turn() {
    :place(seat) if seat == picnic.my_seat => "Your turn to set a dish"
    :place(seat) => "{picnic.guests[seat].name} is setting a dish"
    :unfold(seat) if seat == picnic.my_seat => "Your turn to unfold"
    :unfold(seat) => "{picnic.guests[seat].name} is choosing an edge"
    :over => outcome(names(picnic), game.scores())
  }
}

fn outcome(players: [Text], scores: [Int]) -> Text {
  winners = history.winners(scores).map(seat => copy players[seat])
  "{words.listed(winners)} {if winners.size == 1 { "wins" } else { "share the win" }}"
}
