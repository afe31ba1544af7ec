// How a scene sets up a picnic and plays it.
import test_tabs { BrowserTab }
import server/scenarios { TestClient, wait }
import ../../share/county { County, Food, PlayerCount }
import ../../share/game { Game, Move }
import ../../share/history
import ../account { all_joined }
import ../guests
import ../hosting
import ../matches
import ../picnic { Title }
import ../picnics { Details }
import ../turns
import ./counties { pie_map, test_county, whole_game }

// A picnic and the people at it, in seat order. Any computer guests sit after them.
pub data Party { id: Text, people: List<TestClient> }

// ## Setting one up

// The first of these people hosts a picnic, and the others follow its invitation.
pub fn gather(
  people: [TestClient],
  title: Title = "Sunday lunch",
  county: County = test_county(),
  computers: Int = 0,
  is_match: Bool = false,
) -> Party {
  host = people[0]
  party = Party { id: host.send(Server.hosting.create(county, title)), people }
  code = party.details().invitation
  for guest in people[1..] {
    _ = guest.send(Server.guests.invitation(code))
    _ = guest.send(Server.guests.accept(code))
  }

  for _ in 0..computers { host.send(Server.guests.add_computer(party.id)) }
  if is_match { host.send(Server.hosting.set_match(party.id, true)) }
  party
}

pub fn Party.start(self) { @host().send(Server.hosting.start(@id)) }

pub fn Party.started(self) -> Party {
  @start()
  self
}

// Most scenes begin with one of these two, in which Ann hosts Bo on the test county.
pub fn gathered() -> Party { gather(all_joined(["Ann", "Bo"])) }
pub fn started() -> Party { gathered().started() }

pub fn started_match(
  names: [Text],
  title: Title = "Pie day",
  county: County = pie_map(),
  computers: Int = 0,
) -> Party {
  gather(all_joined(names), title: title, county: county, computers: computers, is_match: true)
    .started()
}

// ## Looking at one

pub fn Party.host(self) -> TestClient { @people[0] }

// Whoever has the second seat.
pub fn Party.guest(self) -> TestClient { @people[1] }

// As the host sees it.
pub fn Party.details(self) -> Details { @host().send(Server.picnics.one(@id)) }

pub fn Party.game(self) -> Game {
  seen = @details()
  history.replay(seen.county, PlayerCount(seen.guests.size), seen.game_index, seen.moves)
    else panic("an illegal move")
}

// The picnic's screen, as the person in this seat sees it.
pub fn Party.open_tab(self, seat: Int) -> BrowserTab { @people[seat].open_tab("/picnics/{@id}") }

// The host's screen and the guest's.
pub fn Party.open_tabs(self) -> (BrowserTab, BrowserTab) { (@open_tab(0), @open_tab(1)) }

// ## Playing one

// Sends a move from a screen that's up to date.
pub fn Party.send_move(self, player: TestClient, move: Move) {
  seen = @details()
  player.send(Server.turns.make_move(@id, seen.moves.size, move, game_seen: seen.game_index))
}

pub fn Party.refusal_of(self, player: TestClient, move: Move) -> Text {
  @send_move(player, move) catch e { return e.message }
  "It was allowed."
}

// On the test county, plays on until this many of `whole_game`'s moves have been made.
pub fn Party.play_until(self, move_count: Int) {
  for (seat, move) in whole_game[@details().moves.size..move_count] {
    @send_move(@people[seat], move)
  }
}

pub fn Party.press_next(self, seat: Int = 0) {
  @people[seat].send(Server.matches.next_game(@id, @details().game_index))
}

// Plays the rest of the latest game, with each person aiming for these points.
pub fn Party.play_out(self, points: [Int]) {
  loop {
    game = @game()
    seat = game.seat_to_move() else return
    if @details().guests[seat].is_computer {
      wait(2s)
    } else {
      @send_move(@people[seat], move_towards(game, points))
    }
  }
}

// Plays these games from the first, and stops as the last of them ends.
pub fn Party.play_games(self, games: [List<Int>]) {
  for i, points in games {
    if i > 0 { @press_next() }
    @play_out(points)
  }

  expect @details().final_scores == games
}

// Where the villages want pie, the move that brings the player nearer to their points, and no
// further.
fn move_towards(game: Game, points: [Int]) -> Move {
  :place(seat) = game.turn() else return :unfold(game.open_edges()[0])
  is_short = game.score(seat) < points[seat]
  square = game.free_squares().first_where(it => game.county.villages.has(it) == is_short)
    else panic("those points can't be had")
  :place(square, if is_short { Food.pie } else { Food.salad })
}
