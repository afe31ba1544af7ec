import random
import tasks
import test_tabs { BrowserTab, css }
import server/saved_state
import server/scenarios { TestClient, kill, start, wait }
import ../share/county { County, Food, PlayerCount }
import ../share/game { Game, Move, at, legal_moves }
import ../share/history
import ./account { joined }
import ./guests
import ./helpers/counties { pie_map, thirty_villages }
import ./helpers/screens { is_above_bar, open_on_phone, set_dish, table_rows }
import ./hosting
import ./main { play }
import ./picnic { Title }
import ./picnics { Details, Party }
import ./results
import ./turns { refusal_of, send_move }

with scenarios

// `people` is in seat order.
pub data Match { party: Party, people: List<TestClient> }

// The first of these people hosts, and any computer guests sit after the last.
pub fn started_match(names: [Text], county: County = pie_map(), computers: Int = 0) -> Match {
  started_by(names.map(name => joined(name)), county: county, computers: computers)
}

pub fn started_by(
  people: [TestClient],
  county: County = pie_map(),
  computers: Int = 0,
  title: Title = "Pie day",
  is_match: Bool = true,
) -> Match {
  id = people[0].send(Server.hosting.create(county, title))
  party = Party { id, ann: people[0], bo: people[1] }
  for guest in people[1..] {
    _ = guest.send(Server.guests.accept(party.details().invitation))
  }

  for _ in 0..computers { party.ann.send(Server.guests.add_computer(id)) }
  party.ann.send(Server.hosting.set_match(id, is_match))
  party.ann.send(Server.hosting.start(id))
  Match { party, people }
}

pub fn Match.details(self) -> Details { @party.details() }

fn Match.game(self) -> Game {
  seen = @details()
  history.replay(seen.county, PlayerCount(seen.guests.size), seen.game_index, seen.moves)
    else panic("an illegal move")
}

pub fn Match.press_next(self, seat: Int = 0) {
  @people[seat].send(Server.matches.next_game(@party.id, @details().game_index))
}

// On the pie map, the move that brings the player nearer to their points, and no further.
pub fn move_towards(game: Game, points: [Int]) -> Move {
  :place(seat) = game.turn() else return :unfold(game.open_edges()[0])
  is_short = game.score(seat) < points[seat]
  square = game.free_squares().first_where(it => game.county.villages.has(it) == is_short)
    else panic("those points can't be had")
  :place(square, if is_short { Food.pie } else { Food.salad })
}

// Plays the rest of the latest game.
pub fn Match.play_out(self, points: [Int]) {
  loop {
    game = @game()
    seat = game.seat_to_move() else return
    if @details().guests[seat].is_computer {
      wait(2s)
    } else {
      send_move(@party, @people[seat], move_towards(game, points))
    }
  }
}

// Plays these games from the start of the match, and stops as the last of them ends.
pub fn Match.play_games(self, games: [List<Int>]) {
  for i, points in games {
    if i > 0 { @press_next() }
    @play_out(points)
  }

  expect @details().final_scores == games
}

// The leader sets pie on G7 and the other on H7. The other then unfolds, and sets pie on I7.
fn play_three_pies(played: Match, leader: TestClient, other: TestClient) {
  send_move(played.party, leader, :place(at(6, 6), :pie))
  send_move(played.party, other, :place(at(7, 6), :pie))
  expect refusal_of(played.party, leader, :unfold(:east)).contains("in last place")
  send_move(played.party, other, :unfold(:east))
  send_move(played.party, other, :place(at(8, 6), :pie))
  played.play_out([0, 0])
}

test "each of two players leads a game, and the picnic finishes with the second" {
  play(() => {
    played = started_match(["Ann", "Bo"])
    Party { id, ann, bo } = played.party
    expect played.press_next() fails e and e.message == "Finish this game first."
    play_three_pies(played, ann, bo)
    expect played.details().stage == :between_games([1, 2])
    expect ann.send(Server.results.mine()).outings.is_empty()
    expect ann.send(Server.hosting.play_again(id)) fails e and e.message.contains("Finish this")
    for player in [ann, bo] {
      expect refusal_of(played.party, player, :place(at(7, 7), :pie)).contains("the game is over")
    }

    played.press_next()
    expect played.game().dishes.size == 0 and played.game().scores() == [0, 0]
    expect refusal_of(played.party, ann, :place(at(6, 6), :pie)).contains("isn't your turn")
    play_three_pies(played, bo, ann)
    expect played.details().stage == :finished([2, 1])
    expect played.details().final_scores == [[1, 2], [2, 1]]
    expect played.press_next() fails e and e.message == "This picnic has no more games."
    expect ann.send(Server.hosting.call_off(id)) fails e and e.message.contains("result stands")
  })
}

test "last place goes by this game's scores, and not by the table" {
  play(() => {
    played = started_match(["Ann", "Bo"])
    party = played.party
    played.play_out([3, 0])
    played.press_next(seat: 1)
    expect played.details().final_scores == [[3, 0]]
    send_move(party, party.bo, :place(at(6, 6), :pie))
    send_move(party, party.ann, :place(at(6, 7), :salad))
    expect refusal_of(party, party.bo, :unfold(:east)).contains("in last place")
    send_move(party, party.ann, :unfold(:east))
  })
}

test "a later game has the host's foods shuffled, and both maps outlast a restart" {
  play(() => {
    played = started_match(["Ann", "Bo"], county: thirty_villages())
    played.play_out([0, 0])
    first = played.details()
    played.press_next()
    send_move(played.party, played.party.bo, :place(at(6, 6), :pie))

    second = played.details()
    expect first.county == thirty_villages() and second.county != first.county
    expect second.county.villages.keys() == first.county.villages.keys()
    for food in [Food.pie, Food.cheese, Food.salad] {
      expect second.county.villages.count((_, it) => it == food) == 10
    }

    kill()
    start([])
    expect played.details() == second
    expect second.earlier_games.map(it => (it.county, it.moves)) == [(first.county, first.moves)]
    expect played.party.bo.send(Server.picnics.mine()) is [listed]
      and listed.county == second.county
      and listed.earlier_games.is_empty()
  })
}

test "two presses begin one game, and a press or a move from an earlier game changes nothing" {
  play(() => {
    played = started_match(["Ann", "Bo", "Cy"])
    (id, bo, cy) = (copy played.party.id, copy played.people[1], copy played.people[2])
    press = Server.matches.next_game(id, 0)
    played.play_out([2, 1, 0])
    mal = joined("Mal")
    (refused, missing) = (mal.post_call(press), mal.post_call(Server.matches.next_game("none", 0)))
    expect refused.status() == 404 and refused.body == missing.body
    expect cy.send(Server.matches.next_game(id, 1)) fails e and e.message.contains("Finish this")

    simulate(only: [], () => {
      statuses = tasks.map_index(2, seat => played.people[seat].post_call(press).status())
      expect statuses == [200, 200]
    })

    begun = played.details()
    expect begun.game_index == 1 and begun.stage is :playing
    expect bo.send(Server.turns.make_move(id, 0, :place(at(6, 6), :pie), game_seen: 0)) fails e
      and e.message.contains("The game has moved on")
    expect played.details() == begun

    played.play_out([2, 1, 0])
    over = played.details()
    wait(1m)
    cy.send(press)
    expect played.details() == over and over.stage is :between_games(_)
  })
}

test "a game begins once, even if the server crashes or its disk fails" {
  play(() => {
    played = started_match(["Ann", "Bo", "Cy"])
    played.play_out([2, 1, 0])
    press = Server.matches.next_game(played.party.id, 0)
    _ = simulate(() => played.party.bo.post_call(press))
    played.party.ann.send(press)
    expect played.details().game_index == 1 and played.details().stage is :playing
  })
}

test "computers wait between games, a stand-in plays on, and the rematch is a match" {
  play(() => {
    played = started_match(["Ann", "Bo"], computers: 1)
    Party { id, ann, bo } = played.party
    played.play_out([0, 2, 0])
    bo.send(Server.guests.leave(id))
    expect bo.send(Server.matches.next_game(id, 0)) fails e and e.kind is :not_found

    for lead in [1, 2] {
      wait(1h)
      expect played.details().stage is :between_games(_)
      played.press_next()
      wait(2s)
      expect played.game().dishes.values().map(dish => dish.owner) == [lead]
      played.play_out([0, 0, 0])
    }

    expect played.details().stage is :finished(_) and played.details().final_scores[0][1] == 2
    expect ann.send(Server.results.mine()).outings.size == 1
    expect bo.send(Server.results.mine()).outings.is_empty()

    rematch = Party { ..played.party, id: ann.send(Server.hosting.play_again(id)) }
    expect rematch.details().is_match and rematch.details().earlier_games.is_empty()
    ann.send(Server.hosting.set_match(rematch.id, false))
    expect not rematch.details().is_match
  })
}

test "calling off a match between games deletes them all" {
  play(() => {
    played = started_match(["Ann", "Bo"])
    played.play_out([3, 0])
    played.party.ann.send(Server.hosting.call_off(played.party.id))
    for player in played.people {
      expect player.send(Server.picnics.mine()).is_empty()
      expect player.send(Server.results.mine()).outings.is_empty()
    }
  })
}

// ## Whole matches, against a score sheet that's kept as they're played

test "whoever presses whenever, each seat leads one game, and the results add up" (
  seats: PlayerCount,
  seed: Int,
) {
  set_time_limit(120s)
  var db = state.empty_state(), rng = random.new(seed)
  var senders = List.filled_by(seats, seat => saved_state.fake_tx("{seat}", Moment.epoch()))
  host = backend.fake_user("0")
  id = hosting.create(edit db, edit senders[0], county.scattered(:small, seed), "Match")
  code = picnics.one(host, db, id).invitation
  for edit sender in senders { _ = guests.accept(edit db, edit sender, code) }
  hosting.set_match(edit db, edit senders[0], id, true)
  hosting.start(edit db, edit senders[0], id)

  var sheet = List<List<Int>>(), played = List<picnics.Replay>()
  for lead in 0..seats {
    map = picnics.one(host, db, id).county
    var game = Game(map, seats, lead: lead), moves = List<Move>()
    while game.seat_to_move() is some(seat) {
      move = rng.choice(legal_moves(game)) else panic("the player has no move")

      // Someone's screen may be at any game, but only an up-to-date one changes anything.
      (other, game_seen, before) = (rng.below(seats), rng.below(seats), picnics.one(host, db, id))
      next_game(edit db, edit senders[other], id, game_seen) catch _ {}
      if other != seat or game_seen != lead {
        expect turns.make_move(
          edit db,
          edit senders[other],
          id,
          moves.size,
          move,
          game_seen: game_seen,
        ) fails _
      }

      expect picnics.one(host, db, id) == before
      turns.make_move(edit db, edit senders[seat], id, moves.size, move, game_seen: lead)
      game.play(seat, move)
      moves.push(move)
    }

    sheet.push(game.scores())
    seen = picnics.one(host, db, id)
    expect seen.final_scores == sheet and seen.earlier_games == played
    expect (seen.stage is :finished(_)) == (lead == seats - 1)
    played.push(picnics.Replay { county: map, moves })
    if lead < seats - 1 { next_game(edit db, edit senders[rng.below(seats)], id, lead) }
  }

  // A total outweighs any number of wins.
  merits = List.filled_by(seats, seat => {
    sheet.sum(scores => 10 * scores[seat] + if scores[seat] == scores.max() { 1 } else { 0 })
  })

  for seat, merit in merits {
    expect results.mine(backend.fake_user("{seat}"), db).outings is [line]
      and line.fed == merit / 10
      and line.place - 1 == merits.sorted().reversed().find(merit)
      and line.best == sheet.map(scores => scores[seat]).max()
  }
}

// ## Through the page

test "two friends are taken through a match, and told who has won each game and the whole"
    with test_tabs {
  set_time_limit(120s)
  play(() => {
    played = started_match(["Ann", "Bo"])
    (ann, bo) = played.party.open_tabs()
    home = played.party.ann.open_tab("/")
    expect ann.is_visible("Game 1 of 2") and not ann.is_visible("Next game")
    ann.click("I8")
    played.play_out([1, 2])
    wait(2s)
    for tab in [ann, bo, home] {
      expect tab.is_visible("Game 1 of 2") and tab.is_visible("Bo wins game 1")
    }

    expect ann.count(css(".dish")) == played.game().dishes.size and ann.count(css(".square")) == 0
    expect ann.texts(css(".seats .seat-1 ~ .badge")) == ["Won this game"]
    expect ann.is_visible("Next game") and not ann.is_visible("Play again")
    bo.click("Next game")
    wait(2s)
    for tab in [ann, bo, home] { expect tab.is_visible("Game 2 of 2") }
    expect ann.is_visible("Bo is setting a dish") and ann.texts(css(".score")) == ["0", "0"]
    expect ann.count(css(".dish")) == 0

    set_dish(bo, "pie", "G7")
    (points, outcome): (List<Int>, Text) =
      each(([2, 1], "Ann and Bo share the win in the match"), ([1, 1], "Bo wins the match"))
    played.play_out(points)
    wait(2s)
    for tab in [ann, bo, home] { expect tab.is_visible(outcome) }
    expect ann.is_visible("Play again") and not ann.is_visible("Next game")
  })
}

test "the table has each game's scores, and ranks by the total and then by games won"
    with test_tabs {
  set_time_limit(120s)
  play(() => {
    played = started_match(["Ann", "Bo", "Cy"])
    tab = played.people[2].open_tab("/picnics/{played.party.id}")
    expect table_rows(tab) == ["1 Ann 0 0 0", "1 Bo 0 0 0", "1 Cy 0 0 0"]
    played.play_games([[2, 1, 0], [2, 1, 0]])
    wait(2s)
    expect table_rows(tab) == ["1 Ann 2 2 4 2", "2 Bo 1 1 2 0", "3 Cy 0 0 0 0"]

    // Cy is ahead in this game, but hasn't won it. Looking back leaves the table as it is.
    played.press_next()
    send_move(played.party, played.people[2], :place(at(6, 6), :pie))
    wait(2s)
    tab.click("Game 1")
    expect table_rows(tab) == ["1 Ann 2 2 0 4 2", "2 Bo 1 1 0 2 0", "3 Cy 0 0 1 1 0"]
    tab.click("Game 3")

    played.play_out([0, 2, 1])
    wait(2s)
    expect tab.texts(css(".match-table thead th"))
      == ["#", "Player", "G1", "G2", "G3", "Total", "Won"]
    expect table_rows(tab) == ["1 Ann 2 2 0 4 2", "2 Bo 1 1 2 4 1", "3 Cy 0 0 1 1 0"]
    expect tab.is_visible("Ann wins the match")
  })
}

test "a stand-in keeps the leaver's points in the table" with test_tabs {
  play(() => {
    played = started_match(["Ann", "Bo", "Cy"])
    played.play_out([0, 2, 1])
    played.party.bo.send(Server.guests.leave(played.party.id))
    tab = played.party.ann.open_tab("/picnics/{played.party.id}")
    expect table_rows(tab) == ["1 Bo's stand-in 2 2 1", "2 Cy 1 1 0", "3 Ann 0 0 0"]
    expect tab.is_visible("Bo's stand-in is first, with 2")
  })
}

test "between games, every player reads who is first in the table" with test_tabs {
  set_time_limit(120s)
  play(() => {
    (games, line): (List<List<Int>>, Text) = each(
      ([[2, 1, 0]], "Ann is first, with 2"),
      ([[1, 1, 0]], "Ann and Bo share first place, with 1"),
      ([[0, 0, 0]], "Ann, Bo and Cy share first place, with 0"),
      ([[0, 3, 0], [0, 1, 2]], "Bo is first, with 4"),  // Cy won the latest game.
      ([[0, 1, 2], [0, 1, 0]], "Bo and Cy share first place, with 2"),
    )
    played = started_match(["Ann", "Bo", "Cy"])
    played.play_games(games)
    tabs = played.people.map(player => player.open_tab("/picnics/{played.party.id}"))
    for tab in tabs { expect tab.texts(css(".first-place")) == [line] }

    played.press_next()
    wait(2s)
    for tab in tabs { expect tab.count(css(".first-place")) == 0 }
  })
}

test "games won decide who is first between level totals" with test_tabs {
  set_time_limit(120s)
  play(() => {
    played = started_match(["Ann", "Bo", "Cy", "Di"])
    played.play_games([[2, 0, 0, 0], [0, 1, 0, 0], [0, 1, 0, 0]])
    tab = played.party.ann.open_tab("/picnics/{played.party.id}")
    expect tab.texts(css(".first-place")) == ["Bo is first, with 2"]
  })
}

test "at 390 by 800, who is first is above Next game, and both are clear of the bottom bar"
    with test_tabs {
  set_time_limit(120s)
  play(() => {
    long_title = Title("W".repeat(60))
    six: List<Text> = ["Ann", "Bartholomew", "Christabel", "Dorothea", "Ebenezer", "Florence"]
    (title, names, points): (Title, List<Text>, List<Int>) = each(
      ("Pie day", ["Ann", "Bo", "Cy"], [2, 1, 0]),
      (long_title, ["Ann", "Bo", "Cy"], [1, 1, 0]),
      (long_title, ["Ann", "Bartholomew".repeat(5), "Cy"], [0, 3, 0]),
      (long_title, six, [0, 0, 0, 0, 0, 0]),
    )
    played = started_by(names.map(name => joined(name)), title: title)
    played.play_games([points])

    tab = open_on_phone("Ann", "/picnics/{played.party.id}")
    line = tab.bounding_box(css(".first-place"))
    expect line.y + line.height <= tab.bounding_box("Next game").y
    expect is_above_bar(tab, "Next game") and not tab.overflows_horizontally(css("html"))
    tab.resize(1280, 720)
  })
}

test "all six games of the largest match fit on a phone" with test_tabs {
  set_time_limit(120s)
  play(() => {
    played = started_match(["Ann", "Bartholomew".repeat(5), "Cy", "Di", "Ed", "Flo"])
    played.play_games(List.filled(6, [1, 1, 1, 0, 0, 0]))
    tab = played.party.ann.open_tab("/picnics/{played.party.id}")
    tab.resize(390, 800)
    (card, rows) =
      (tab.bounding_box(css(".match-table")), tab.bounding_box(css(".match-table table")))
    expect rows.x + rows.width < card.x + card.width
    expect not tab.overflows_horizontally(css("[role=tablist]"))
    expect not tab.overflows_horizontally(css("html"))
  })
}

test "a press that's held up until the next game is over doesn't begin another" with test_tabs {
  play(() => {
    played = started_match(["Ann", "Bo", "Cy"])
    played.play_out([2, 1, 0])
    cy = played.people[2].open_tab("/picnics/{played.party.id}")
    cy.set_network(:late_request(8s))
    cy.click("Next game")
    played.press_next()
    played.play_out([2, 1, 0])
    wait(1m)
    expect played.details().game_index == 1
    expect cy.is_visible("Ann wins game 2") and cy.is_enabled("Next game")
  })
}

test "a player can look back through any game, whose moves stay with whoever made them"
    with test_tabs {
  set_time_limit(120s)
  play(() => {
    played = started_match(["Ann", "Bo", "Cy"])
    played.play_games([[2, 1, 0], [0, 2, 1]])
    played.party.bo.send(Server.guests.leave(played.party.id))
    tab = played.party.ann.open_tab("/picnics/{played.party.id}")
    expect tab.is_visible("Bo (left) wins game 2")

    played.press_next()
    wait(2s)
    expect tab.texts(css("[role=tab]")) == ["Game 1", "Game 2", "Game 3"]
    for (game, scores, first_move) in [
      (1, "2 1 0", "Ann set pie on G7. Ann +1."),
      (2, "0 2 1", "Bo (left) set pie on G7. Bo (left) +1."),
    ] {
      tab.click("Game {game}")
      expect tab.is_visible("Game {game} of 3") and tab.is_visible("Looking back")
      expect tab.texts(css(".score")).join(" ") == scores and tab.count(css(".square")) == 0
      tab.type("Look back", "1")
      expect tab.is_visible(first_move) and tab.count(css(".dish")) == 1
    }

    tab.click("Back to the present")
    expect tab.is_visible("Game 3 of 3") and tab.is_visible("Cy is setting a dish")
    expect tab.texts(css(".seats .name")) == ["Ann (you)", "Bo's stand-in (computer)", "Cy"]
  })
}

test "after a restart, looking back at the first game shows the host's map" with test_tabs {
  play(() => {
    played = started_match(["Ann", "Bo"], county: thirty_villages())
    played.play_out([0, 0])
    tab = played.party.bo.open_tab("/picnics/{played.party.id}")
    tab.type("Look back", "0")
    played.press_next()
    wait(2s)
    expect tab.is_visible("Game 1 of 2") and tab.is_visible("Looking back")

    kill()
    start([])
    tab.reload()
    expect shows_map(tab, played.details().county) and not shows_map(tab, thirty_villages())
    tab.click("Game 1")
    tab.type("Look back", "0")
    expect shows_map(tab, thirty_villages())
  })
}

fn shows_map(tab: BrowserTab, county: County) -> Bool {
  county.villages.all((at, food) => {
    square = "{Char(u8('A') + u8(at.x))}{at.y + 1}"
    tab.count(css(".village.food-{food.name}[aria-label^='{square}:']")) == 1
  })
}

test "nothing that a player is sent during a game has the next one's map" with test_tabs {
  play(() => {
    played = started_match(["Ann", "Bo"], county: thirty_villages())
    tab = played.party.bo.open_tab("/picnics/{played.party.id}")
    played.play_out([0, 0])
    for path in ["/", "/results", "/picnics/{played.party.id}"] { tab.visit(path) }
    sent = tab.received_text()

    tab.click("Next game")
    next_map = as_sent(played.details().county)
    expect sent.contains(as_sent(thirty_villages())) and not sent.contains(next_map)
    expect tab.received_text().contains(next_map)
  })
}

fn as_sent(county: County) -> Text {
  county.villages.map((at, food) => "[\{\"x\":{at.x},\"y\":{at.y}\},\"{food.name}\"]").join(",")
}
