import random
import tasks
import test_tabs { BrowserTab, css }
import server/saved_state
import server/scenarios { TestClient, kill, start, wait }
import ../share/county { County, Food, PlayerCount }
import ../share/game { Game, Move, at, legal_moves }
import ./account { joined }
import ./guests
import ./helpers/counties { thirty_villages }
import ./helpers/parties { Party, started_match }
import ./helpers/screens { is_above_bar, open_on_phone, set_dish, table_rows }
import ./hosting
import ./main { play }
import ./picnic { Title }
import ./picnics
import ./results
import ./turns

with scenarios

// The leader sets pie on G7 and the other on H7. The other then unfolds, and sets pie on I7.
fn play_three_pies(party: Party, leader: TestClient, other: TestClient) {
  party.send_move(leader, :place(at(6, 6), :pie))
  party.send_move(other, :place(at(7, 6), :pie))
  expect party.refusal_of(leader, :unfold(:east)).contains("in last place")
  party.send_move(other, :unfold(:east))
  party.send_move(other, :place(at(8, 6), :pie))
  party.play_out([0, 0])
}

test "each of two players leads a game, and the picnic finishes with the second" {
  play(() => {
    party = started_match(["Ann", "Bo"])
    (id, ann, bo) = (copy party.id, party.host(), party.guest())
    expect party.press_next() fails e and e.message == "Finish this game first."
    play_three_pies(party, ann, bo)
    expect party.details().stage == :between_games([1, 2])
    expect ann.send(Server.results.mine()).outings.is_empty()
    expect ann.send(Server.hosting.play_again(id)) fails e and e.message.contains("Finish this")
    for player in [ann, bo] {
      expect party.refusal_of(player, :place(at(7, 7), :pie)).contains("the game is over")
    }

    party.press_next()
    expect party.game().dishes.size == 0 and party.game().scores() == [0, 0]
    expect party.refusal_of(ann, :place(at(6, 6), :pie)).contains("isn't your turn")
    play_three_pies(party, bo, ann)
    expect party.details().stage == :finished([2, 1])
    expect party.details().final_scores == [[1, 2], [2, 1]]
    expect party.press_next() fails e and e.message == "This picnic has no more games."
    expect ann.send(Server.hosting.call_off(id)) fails e and e.message.contains("result stands")
  })
}

test "last place goes by this game's scores, and not by the table" {
  play(() => {
    party = started_match(["Ann", "Bo"])
    party.play_out([3, 0])
    party.press_next(seat: 1)
    expect party.details().final_scores == [[3, 0]]
    party.send_move(party.guest(), :place(at(6, 6), :pie))
    party.send_move(party.host(), :place(at(6, 7), :salad))
    expect party.refusal_of(party.guest(), :unfold(:east)).contains("in last place")
    party.send_move(party.host(), :unfold(:east))
  })
}

test "a later game has the host's foods shuffled, and both maps outlast a restart" {
  play(() => {
    party = started_match(["Ann", "Bo"], county: thirty_villages())
    party.play_out([0, 0])
    first = party.details()
    party.press_next()
    party.send_move(party.guest(), :place(at(6, 6), :pie))

    second = party.details()
    expect first.county == thirty_villages() and second.county != first.county
    expect second.county.villages.keys() == first.county.villages.keys()
    for food in [Food.pie, Food.cheese, Food.salad] {
      expect second.county.villages.count((_, it) => it == food) == 10
    }

    kill()
    start([])
    expect party.details() == second
    expect second.earlier_games.map(it => (it.county, it.moves)) == [(first.county, first.moves)]
    expect party.guest().send(Server.picnics.mine()) is [listed]
      and listed.county == second.county
      and listed.earlier_games.is_empty()
  })
}

test "two presses begin one game, and a press or a move from an earlier game changes nothing" {
  play(() => {
    party = started_match(["Ann", "Bo", "Cy"])
    (id, bo, cy) = (copy party.id, copy party.people[1], copy party.people[2])
    press = Server.matches.next_game(id, 0)
    party.play_out([2, 1, 0])
    mal = joined("Mal")
    (refused, missing) = (mal.post_call(press), mal.post_call(Server.matches.next_game("none", 0)))
    expect refused.status() == 404 and refused.body == missing.body
    expect cy.send(Server.matches.next_game(id, 1)) fails e and e.message.contains("Finish this")

    simulate(only: [], () => {
      statuses = tasks.map_index(2, seat => party.people[seat].post_call(press).status())
      expect statuses == [200, 200]
    })

    begun = party.details()
    expect begun.game_index == 1 and begun.stage is :playing
    expect bo.send(Server.turns.make_move(id, 0, :place(at(6, 6), :pie), game_seen: 0)) fails e
      and e.message.contains("The game has moved on")
    expect party.details() == begun

    party.play_out([2, 1, 0])
    over = party.details()
    wait(1m)
    cy.send(press)
    expect party.details() == over and over.stage is :between_games(_)
  })
}

test "a game begins once, even if the server crashes or its disk fails" {
  play(() => {
    party = started_match(["Ann", "Bo", "Cy"])
    party.play_out([2, 1, 0])
    press = Server.matches.next_game(party.id, 0)
    _ = simulate(() => party.guest().post_call(press))
    party.host().send(press)
    expect party.details().game_index == 1 and party.details().stage is :playing
  })
}

test "computers wait between games, a stand-in plays on, and the rematch is a match" {
  play(() => {
    party = started_match(["Ann", "Bo"], computers: 1)
    (id, ann, bo) = (copy party.id, party.host(), party.guest())
    party.play_out([0, 2, 0])
    bo.send(Server.guests.leave(id))
    expect bo.send(Server.matches.next_game(id, 0)) fails e and e.kind is :not_found

    for lead in [1, 2] {
      wait(1h)
      expect party.details().stage is :between_games(_)
      party.press_next()
      wait(2s)
      expect party.game().dishes.values().map(dish => dish.owner) == [lead]
      party.play_out([0, 0, 0])
    }

    expect party.details().stage is :finished(_) and party.details().final_scores[0][1] == 2
    expect ann.send(Server.results.mine()).outings.size == 1
    expect bo.send(Server.results.mine()).outings.is_empty()

    rematch = Party { id: ann.send(Server.hosting.play_again(id)), people: [ann] }
    expect rematch.details().is_match and rematch.details().earlier_games.is_empty()
    ann.send(Server.hosting.set_match(rematch.id, false))
    expect not rematch.details().is_match
  })
}

test "calling off a match between games deletes them all" {
  play(() => {
    party = started_match(["Ann", "Bo"])
    party.play_out([3, 0])
    party.host().send(Server.hosting.call_off(party.id))
    for player in party.people {
      expect player.send(Server.picnics.mine()).is_empty()
      expect player.send(Server.results.mine()).outings.is_empty()
    }
  })
}

// ## Whole matches, against a score sheet that's kept as they're played

test "whoever presses whenever, each seat leads one game, and the results add up" (
  seats: PlayerCount,
  seed: Int,
) {
  set_time_limit(120s)
  var db = state.empty_state(), rng = random.new(seed)
  var senders = List.filled_by(seats, seat => saved_state.fake_tx("{seat}", Moment.epoch()))
  host = backend.fake_user("0")
  id = hosting.create(edit db, edit senders[0], county.scattered(:small, seed), "Match")
  code = picnics.one(host, db, id).invitation
  for edit sender in senders { _ = guests.accept(edit db, edit sender, code) }
  hosting.set_match(edit db, edit senders[0], id, true)
  hosting.start(edit db, edit senders[0], id)

  var sheet = List<List<Int>>(), played = List<picnics.Replay>()
  for lead in 0..seats {
    map = picnics.one(host, db, id).county
    var game = Game(map, seats, lead: lead), moves = List<Move>()
    while game.seat_to_move() is some(seat) {
      move = rng.choice(legal_moves(game)) else panic("the player has no move")

      // Someone's screen may be at any game, but only an up-to-date one changes anything.
      (other, game_seen, before) = (rng.below(seats), rng.below(seats), picnics.one(host, db, id))
      next_game(edit db, edit senders[other], id, game_seen) catch _ {}
      if other != seat or game_seen != lead {
        expect turns.make_move(
          edit db,
          edit senders[other],
          id,
          moves.size,
          move,
          game_seen: game_seen,
        ) fails _
      }

      expect picnics.one(host, db, id) == before
      turns.make_move(edit db, edit senders[seat], id, moves.size, move, game_seen: lead)
      game.play(seat, move)
      moves.push(move)
    }

    sheet.push(game.scores())
    seen = picnics.one(host, db, id)
    expect seen.final_scores == sheet and seen.earlier_games == played
    expect (seen.stage is :finished(_)) == (lead == seats - 1)
    played.push(picnics.Replay { county: map, moves })
    if lead < seats - 1 { next_game(edit db, edit senders[rng.below(seats)], id, lead) }
  }

  // A total outweighs any number of wins.
  merits = List.filled_by(seats, seat => {
    sheet.sum(scores => 10 * scores[seat] + if scores[seat] == scores.max() { 1 } else { 0 })
  })

  for seat, merit in merits {
    expect results.mine(backend.fake_user("{seat}"), db).outings is [line]
      and line.fed == merit / 10
      and line.place - 1 == merits.sorted().reversed().find(merit)
      and line.best == sheet.map(scores => scores[seat]).max()
  }
}

// ## Through the page

test "two friends are taken through a match, and told who has won each game and the whole"
    with test_tabs {
  set_time_limit(120s)
  play(() => {
    party = started_match(["Ann", "Bo"])
    (ann, bo) = party.open_tabs()
    home = party.host().open_tab("/")
    expect ann.is_visible("Game 1 of 2") and not ann.is_visible("Next game")
    ann.click("I8")
    party.play_out([1, 2])
    wait(2s)
    for tab in [ann, bo, home] {
      expect tab.is_visible("Game 1 of 2") and tab.is_visible("Bo wins game 1")
    }

    expect ann.count(css(".dish")) == party.game().dishes.size and ann.count(css(".square")) == 0
    expect ann.texts(css(".seats .seat-1 ~ .badge")) == ["Won this game"]
    expect ann.is_visible("Next game") and not ann.is_visible("Play again")
    bo.click("Next game")
    wait(2s)
    for tab in [ann, bo, home] { expect tab.is_visible("Game 2 of 2") }
    expect ann.is_visible("Bo is setting a dish") and ann.texts(css(".score")) == ["0", "0"]
    expect ann.count(css(".dish")) == 0

    set_dish(bo, "pie", "G7")
    (points, outcome): (List<Int>, Text) =
      each(([2, 1], "Ann and Bo share the win in the match"), ([1, 1], "Bo wins the match"))
    party.play_out(points)
    wait(2s)
    for tab in [ann, bo, home] { expect tab.is_visible(outcome) }
    expect ann.is_visible("Play again") and not ann.is_visible("Next game")
  })
}

test "the table has each game's scores, and ranks by the total and then by games won"
    with test_tabs {
  set_time_limit(120s)
  play(() => {
    party = started_match(["Ann", "Bo", "Cy"])
    tab = party.open_tab(2)
    expect table_rows(tab) == ["1 Ann 0 0 0", "1 Bo 0 0 0", "1 Cy 0 0 0"]
    party.play_games([[2, 1, 0], [2, 1, 0]])
    wait(2s)
    expect table_rows(tab) == ["1 Ann 2 2 4 2", "2 Bo 1 1 2 0", "3 Cy 0 0 0 0"]

    // Cy is ahead in this game, but hasn't won it. Looking back leaves the table as it is.
    party.press_next()
    party.send_move(party.people[2], :place(at(6, 6), :pie))
    wait(2s)
    tab.click("Game 1")
    expect table_rows(tab) == ["1 Ann 2 2 0 4 2", "2 Bo 1 1 0 2 0", "3 Cy 0 0 1 1 0"]
    tab.click("Game 3")

    party.play_out([0, 2, 1])
    wait(2s)
    expect tab.texts(css(".match-table thead th"))
      == ["#", "Player", "G1", "G2", "G3", "Total", "Won"]
    expect table_rows(tab) == ["1 Ann 2 2 0 4 2", "2 Bo 1 1 2 4 1", "3 Cy 0 0 1 1 0"]
    expect tab.is_visible("Ann wins the match")
  })
}

test "a stand-in keeps the leaver's points in the table" with test_tabs {
  play(() => {
    party = started_match(["Ann", "Bo", "Cy"])
    party.play_out([0, 2, 1])
    party.guest().send(Server.guests.leave(party.id))
    tab = party.open_tab(0)
    expect table_rows(tab) == ["1 Bo's stand-in 2 2 1", "2 Cy 1 1 0", "3 Ann 0 0 0"]
    expect tab.is_visible("Bo's stand-in is first, with 2")
  })
}

test "between games, every player reads who is first in the table" with test_tabs {
  set_time_limit(120s)
  play(() => {
    (games, line): (List<List<Int>>, Text) = each(
      ([[2, 1, 0]], "Ann is first, with 2"),
      ([[1, 1, 0]], "Ann and Bo share first place, with 1"),
      ([[0, 0, 0]], "Ann, Bo and Cy share first place, with 0"),
      ([[0, 3, 0], [0, 1, 2]], "Bo is first, with 4"),  // Cy won the latest game.
      ([[0, 1, 2], [0, 1, 0]], "Bo and Cy share first place, with 2"),
    )
    party = started_match(["Ann", "Bo", "Cy"])
    party.play_games(games)
    tabs = List.filled_by(3, seat => party.open_tab(seat))
    for tab in tabs { expect tab.texts(css(".first-place")) == [line] }

    party.press_next()
    wait(2s)
    for tab in tabs { expect tab.count(css(".first-place")) == 0 }
  })
}

test "games won decide who is first between level totals" with test_tabs {
  set_time_limit(120s)
  play(() => {
    party = started_match(["Ann", "Bo", "Cy", "Di"])
    party.play_games([[2, 0, 0, 0], [0, 1, 0, 0], [0, 1, 0, 0]])
    tab = party.open_tab(0)
    expect tab.texts(css(".first-place")) == ["Bo is first, with 2"]
  })
}

test "at 390 by 800, who is first is above Next game, and both are clear of the bottom bar"
    with test_tabs {
  set_time_limit(120s)
  play(() => {
    long_title = Title("W".repeat(60))
    six: List<Text> = ["Ann", "Bartholomew", "Christabel", "Dorothea", "Ebenezer", "Florence"]
    (title, names, points): (Title, List<Text>, List<Int>) = each(
      ("Pie day", ["Ann", "Bo", "Cy"], [2, 1, 0]),
      (long_title, ["Ann", "Bo", "Cy"], [1, 1, 0]),
      (long_title, ["Ann", "Bartholomew".repeat(5), "Cy"], [0, 3, 0]),
      (long_title, six, [0, 0, 0, 0, 0, 0]),
    )
    party = started_match(names, title: title)
    party.play_games([points])

    tab = open_on_phone("Ann", "/picnics/{party.id}")
    line = tab.bounding_box(css(".first-place"))
    expect line.y + line.height <= tab.bounding_box("Next game").y
    expect is_above_bar(tab, "Next game") and not tab.overflows_horizontally(css("html"))
    tab.resize(1280, 720)
  })
}

test "all six games of the largest match fit on a phone" with test_tabs {
  set_time_limit(120s)
  play(() => {
    party = started_match(["Ann", "Bartholomew".repeat(5), "Cy", "Di", "Ed", "Flo"])
    party.play_games(List.filled(6, [1, 1, 1, 0, 0, 0]))
    tab = party.open_tab(0)
    tab.resize(390, 800)
    (card, rows) =
      (tab.bounding_box(css(".match-table")), tab.bounding_box(css(".match-table table")))
    expect rows.x + rows.width < card.x + card.width
    expect not tab.overflows_horizontally(css("[role=tablist]"))
    expect not tab.overflows_horizontally(css("html"))
  })
}

test "a press that's held up until the next game is over doesn't begin another" with test_tabs {
  play(() => {
    party = started_match(["Ann", "Bo", "Cy"])
    party.play_out([2, 1, 0])
    cy = party.open_tab(2)
    cy.set_network(:late_request(8s))
    cy.click("Next game")
    party.press_next()
    party.play_out([2, 1, 0])
    wait(1m)
    expect party.details().game_index == 1
    expect cy.is_visible("Ann wins game 2") and cy.is_enabled("Next game")
  })
}

test "a player can look back through any game, whose moves stay with whoever made them"
    with test_tabs {
  set_time_limit(120s)
  play(() => {
    party = started_match(["Ann", "Bo", "Cy"])
    party.play_games([[2, 1, 0], [0, 2, 1]])
    party.guest().send(Server.guests.leave(party.id))
    tab = party.open_tab(0)
    expect tab.is_visible("Bo (left) wins game 2")

    party.press_next()
    wait(2s)
    expect tab.texts(css("[role=tab]")) == ["Game 1", "Game 2", "Game 3"]
    for (game, scores, first_move) in [
      (1, "2 1 0", "Ann set pie on G7. Ann +1."),
      (2, "0 2 1", "Bo (left) set pie on G7. Bo (left) +1."),
    ] {
      tab.click("Game {game}")
      expect tab.is_visible("Game {game} of 3") and tab.is_visible("Looking back")
      expect tab.texts(css(".score")).join(" ") == scores and tab.count(css(".square")) == 0
      tab.type("Look back", "1")
      expect tab.is_visible(first_move) and tab.count(css(".dish")) == 1
    }

    tab.click("Back to the present")
    expect tab.is_visible("Game 3 of 3") and tab.is_visible("Cy is setting a dish")
    expect tab.texts(css(".seats .name")) == ["Ann (you)", "Bo's stand-in (computer)", "Cy"]
  })
}

test "after a restart, looking back at the first game shows the host's map" with test_tabs {
  play(() => {
    party = started_match(["Ann", "Bo"], county: thirty_villages())
    party.play_out([0, 0])
    tab = party.open_tab(1)
    tab.type("Look back", "0")
    party.press_next()
    wait(2s)
    expect tab.is_visible("Game 1 of 2") and tab.is_visible("Looking back")

    kill()
    start([])
    tab.reload()
    expect shows_map(tab, party.details().county) and not shows_map(tab, thirty_villages())
    tab.click("Game 1")
    tab.type("Look back", "0")
    expect shows_map(tab, thirty_villages())
  })
}

fn shows_map(tab: BrowserTab, county: County) -> Bool {
  county.villages.all((at, food) => {
    square = "{Char(u8('A') + u8(at.x))}{at.y + 1}"
    tab.count(css(".village.food-{food.name}[aria-label^='{square}:']")) == 1
  })
}

test "nothing that a player is sent during a game has the next one's map" with test_tabs {
  play(() => {
    party = started_match(["Ann", "Bo"], county: thirty_villages())
    tab = party.open_tab(1)
    party.play_out([0, 0])
    for path in ["/", "/results", "/picnics/{party.id}"] { tab.visit(path) }
    sent = tab.received_text()

    tab.click("Next game")
    next_map = as_sent(party.details().county)
    expect sent.contains(as_sent(thirty_villages())) and not sent.contains(next_map)
    expect tab.received_text().contains(next_map)
  })
}

fn as_sent(county: County) -> Text {
  county.villages.map((at, food) => "[\{\"x\":{at.x},\"y\":{at.y}\},\"{food.name}\"]").join(",")
}
