// How far a picnic has got, worked out from what the server sends.
import ../../share/county { PlayerCount, min_players }
import ../../share/game { Game, Move }
import ../../share/history
import ../../src/picnics { Details }
import ./ranking
import ./words

pub fn names(picnic: Details) -> List<Text> { picnic.guests.map(guest => copy guest.name) }

// Gives "Game 2 of 3".
pub fn game_title(picnic: Details, index: Size) -> Text {
  "Game {index + 1} of {picnic.guests.size}"
}

// Who has made this game's moves.
pub fn names_in(picnic: Details, index: Size) -> List<Text> {
  picnic.final_names.get(index) else names(picnic)
}

pub fn moves_in(picnic: Details, index: Size) -> [Move] {
  if index == picnic.game_index { picnic.moves } else { picnic.earlier_games[index].moves }
}

// A moment in one of a picnic's games.
pub data Bookmark { game_index: Size, move_count: Int }

pub fn end_of(picnic: Details, game_index: Size) -> Bookmark {
  Bookmark { game_index, move_count: moves_in(picnic, game_index).size }
}

pub fn present(picnic: Details) -> Bookmark { end_of(picnic, picnic.game_index) }

// A host who is still alone is shown the blanket for two.
pub fn game_at(picnic: Details, at: Bookmark) -> Game {
  index = at.game_index
  county = if index == picnic.game_index {
    picnic.county
  } else {
    picnic.earlier_games[index].county
  }

  player_count = PlayerCount.of(picnic.guests.size) else min_players
  history.replay(county, player_count, index, moves_in(picnic, index)[..at.move_count])
    else panic("the server saves only legal moves")
}

pub fn current_game(picnic: Details) -> Game { game_at(picnic, present(picnic)) }

pub fn is_my_turn(picnic: Details, game: Game) -> Bool {
  picnic.stage is :playing and game.seat_to_move() == picnic.my_seat
}

// What the picnic is waiting for, or how it ended.
pub fn headline(picnic: Details, game: Game) -> Text {
  if picnic.stage is :gathering { return "Gathering guests" }
  match game.turn() {
    :place(seat) if seat == picnic.my_seat => "Your turn to set a dish"
    :place(seat) => "{picnic.guests[seat].name} is setting a dish"
    :unfold(seat) if seat == picnic.my_seat => "Your turn to unfold"
    :unfold(seat) => "{picnic.guests[seat].name} is choosing an edge"
    :over => outcome(picnic, game)
  }
}

fn outcome(picnic: Details, game: Game) -> Text {
  (winners, prize): (List<Int>, Text?) = if not picnic.is_match {
    (history.winners(game.scores()), none)
  } else if picnic.stage is :finished(_) {
    (ranking.first_placed(picnic).map(line => line.seat), "the match")
  } else {
    (history.winners(game.scores()), "game {picnic.game_index + 1}")
  }

  players = names_in(picnic, picnic.game_index)
  words.victory(winners.map(seat => copy players[seat]), prize: prize)
}
