// How far a picnic has got, worked out from what the server sends.
import ../../share/county { PlayerCount, min_players }
import ../../share/game { Game }
import ../../share/history
import ../../share/standings
import ../../src/picnics { Details }
import ./words

pub fn names(picnic: Details) -> List<Text> { picnic.guests.map(guest => copy guest.name) }

// Which game is the latest, counting from 0. It's also the seat that leads that game.
pub fn latest_index(picnic: Details) -> Size { picnic.earlier_games.size }

// Gives "Game 2 of 3".
pub fn game_title(picnic: Details, index: Size) -> Text {
  "Game {index + 1} of {picnic.guests.size}"
}

// A host who is still alone is shown the blanket for two.
pub fn game_after(picnic: Details, move_count: Int) -> Game {
  player_count = PlayerCount.of(picnic.guests.size) else min_players
  history.replay(picnic.county, player_count, latest_index(picnic), picnic.moves[..move_count])
    else panic("the server saves only legal moves")
}

pub fn current_game(picnic: Details) -> Game { game_after(picnic, picnic.moves.size) }

pub fn is_my_turn(picnic: Details, game: Game) -> Bool {
  picnic.stage is :playing and game.seat_to_move() == picnic.my_seat
}

// What the picnic is waiting for, or how it ended.
pub fn headline(picnic: Details, game: Game) -> Text {
  if picnic.stage is :gathering { return "Gathering guests" }
  match game.turn() {
    :place(seat) if seat == picnic.my_seat => "Your turn to set a dish"
    :place(seat) => "{picnic.guests[seat].name} is setting a dish"
    :unfold(seat) if seat == picnic.my_seat => "Your turn to unfold"
    :unfold(seat) => "{picnic.guests[seat].name} is choosing an edge"
    :over => outcome(picnic, game)
  }
}

fn outcome(picnic: Details, game: Game) -> Text {
  (winners, prize): (List<Int>, Text?) = if not picnic.is_match {
    (history.winners(game.scores()), none)
  } else if picnic.stage is :finished(_) {
    (match_winners(picnic), "the match")
  } else {
    (history.winners(game.scores()), "game {latest_index(picnic) + 1}")
  }

  words.victory(winners.map(seat => copy picnic.guests[seat].name), prize: prize)
}

fn match_winners(picnic: Details) -> List<Int> {
  places = standings.places(
    standings.tally(picnic.guests.size, picnic.final_scores, picnic.final_scores.size)
  )
  picnic.guests.map(guest => guest.seat).filter(seat => places[seat] == 1)
}
