import random
import tasks
import test_tabs { BrowserTab, css }
import server/saved_state
import server/scenarios { kill, start, wait }
import ../share/county { PlayerCount }
import ../share/game { Move, at, legal_moves }
import ./account { all_joined, ann_and, joined }
import ./helpers/counties { pie_on_g7 }
import ./helpers/parties { Party, gather, started_match }
import ./helpers/screens { table_rows }
import ./hosting
import ./main { play }
import ./matches
import ./picnics
import ./results
import ./talk
import ./turns

with scenarios

const too_soon = "Their turn hasn't waited ten minutes, so they keep their seat."

// Ann hosts Bo and Cy. Ann sets pie on G7, Bo sets salad on H7, and it's Cy's turn.
fn waiting_for_cy() -> Party {
  party = gather(all_joined(["Ann", "Bo", "Cy"]), county: pie_on_g7()).started()
  party.send_move(party.people[0], :place(at(6, 6), :pie))
  party.send_move(party.people[1], :place(at(7, 6), :salad))
  party
}

fn names_at(party: Party) -> List<Text> { party.details().guests.map(guest => guest.name) }

test "only the host gives a seat away, and only that of the guest whose turn has waited" {
  play(() => {
    party = waiting_for_cy()
    (id, ann, bo) = (copy party.id, party.host(), party.guest())
    wait(9m)
    expect ann.send(Server.absences.give_seat(id, 2)) fails e and e.message == too_soon
    kill()
    start([])
    party.people[2].send(Server.talk.say(id, "Back soon"))
    wait(1m)

    before = party.details()
    for guest in party.people[1..] {
      expect guest.send(Server.absences.give_seat(id, 2)) fails e and e.kind is :forbidden
    }

    expect joined("Mal").send(Server.absences.give_seat(id, 2)) fails e and e.kind is :not_found
    for seat in [0, 1, 3, -1, 1 << 40] {
      expect ann.send(Server.absences.give_seat(id, seat)) fails e and e.message == not_their_turn
    }

    wait(1h)
    expect party.details() == before
    ann.send(Server.absences.give_seat(id, 2))
    expect names_at(party) == ["Ann", "Bo", "Cy's stand-in"]
    expect ann.send(Server.talk.recent(id)).map(line => line.speaker) == ["Cy (left)"]
    expect ann.send(Server.absences.give_seat(id, 2)) fails e and e.message == not_their_turn
  })
}

test "the wait starts afresh when someone else leaves" {
  play(() => {
    party = waiting_for_cy()
    (id, ann, bo) = (copy party.id, party.host(), party.guest())
    wait(1h)
    bo.send(Server.guests.leave(id))
    wait(9m)
    expect ann.send(Server.absences.give_seat(id, 2)) fails e and e.message == too_soon
    wait(1m)
    ann.send(Server.absences.give_seat(id, 2))
  })
}

test "if a guest moves as the host gives their seat away, just one of those happens" {
  play(() => {
    party = waiting_for_cy()
    id = party.id
    wait(10m)
    simulate(only: [], () => {
      statuses = tasks.map_index(3, i => if i == 0 {
        party.people[2].post_call(Server.turns.make_move(id, 2, :place(at(8, 6), :salad))).status()
      } else {
        party.host().post_call(Server.absences.give_seat(id, 2)).status()
      })

      now = party.details()
      expect (statuses, now.moves.size, now.guests[2].is_computer) is ([200, 400, 400], 3, false)
        | ([404, 200, 400], 2, true)
        | ([404, 400, 200], 2, true)
    })
  })
}

test "a seat is given away whole or not at all, even if the server crashes or its disk fails" {
  play(() => {
    party = waiting_for_cy()
    wait(10m)
    reply = simulate(() => party.host().post_call(Server.absences.give_seat(party.id, 2)))
    is_given = party.details().guests[2].is_computer
    expect is_given or reply.end != :status(200)
    expect party.people[2].send(Server.picnics.mine()).is_empty() == is_given
  })
}

// ## Random matches, against a stopwatch that's kept as they're played

test "whoever asks whenever, a seat goes just when its turn has waited, and as if its guest left" (
  seats: PlayerCount,
  seed: Int,
) {
  set_time_limit(120s)
  var db = state.empty_state(), rng = random.new(seed), now = Moment.epoch()
  var host = saved_state.fake_tx("0", now)
  id = hosting.create(edit db, edit host, pie_on_g7(), "Match")
  for seat in 0..seats {
    var guest = saved_state.fake_tx("{seat}", now)
    db.names.put("{seat}", "Guest {seat}")
    _ = guests.accept(edit db, edit guest, db.hosted("0", id).invitation)
  }

  hosting.set_match(edit db, edit host, id, true)
  hosting.start(edit db, edit host, id)
  var waited = 0s, is_here = List.filled(seats, true)
  for _ in 0..100 {
    // Time always passes, since two fake transactions at one instant would make the same id.
    pause = rng.choice([1ms, 5m, 10m - 1ms, 10m]) else never
    now += pause
    waited += pause
    picnic = db.hosted("0", id)
    game = picnic.game() else panic("it has started")
    (who, seat) = (if rng.below(2) == 0 { 0 } else { rng.below(seats) }, rng.below(seats))
    var tx = saved_state.fake_tx("{who}", now)
    match rng.below(12) {
      0..=6 => {
        if who == 0
            and seat != 0
            and is_here[seat]
            and game.seat_to_move() == seat
            and waited >= 10m {
          var if_left = copy db, leaver = saved_state.fake_tx("{seat}", now)
          guests.leave(edit if_left, edit leaver, id)
          give_seat(edit db, edit tx, id, seat)
          expect db.hosted("0", id) == if_left.hosted("0", id)
          (is_here[seat], waited) = (false, 0s)
        } else {
          expect give_seat(edit db, edit tx, id, seat) fails _
          expect db.hosted("0", id) == picnic
        }
      }
      7 if who != 0 and is_here[who] and picnic.stage is not :finished(_) and rng.below(4) == 0 => {
        guests.leave(edit db, edit tx, id)
        (is_here[who], waited) = (false, 0s)
      }
      7 => talk.say(edit db, edit tx, id, "Hello") catch _ {}
      else => {
        if picnic.stage is :finished(_) { return }
        if picnic.stage is :between_games(_) {
          var presser = saved_state.fake_tx("0", now)
          matches.next_game(edit db, edit presser, id, picnic.game_index())
        } else {
          db.stamp_and_save(tx, id, picnic.with_move(rng.choice(legal_moves(game)) else never))
        }

        waited = 0s
      }
    }

    expect db.hosted("0", id).players.map(player => player is :person(_)) == is_here
  }
}

// ## Through the page

const give_cys_seat = "Give Cy's seat to the computer"

// A page asks every two seconds whether the time is up.
const lag = 2100ms

fn offers(tab: BrowserTab) -> List<Text> { tab.texts(css(".give-seat")) }

test "the host is offered an absent guest's seat after ten minutes, and the others finish"
    with test_tabs {
  set_time_limit(120s)
  play(() => {
    party = waiting_for_cy()
    (ann, bo, cy) = (party.open_tab(0), party.open_tab(1), party.open_tab(2))
    wait(9m)
    expect offers(ann).is_empty()
    kill()
    start([])
    wait(1m + lag)
    expect offers(ann) == [give_cys_seat] and offers(bo).is_empty() and offers(cy).is_empty()

    before = party.details()
    ann.click(give_cys_seat)
    expect ann.is_visible("Give Cy's seat to the computer?")
    ann.click("Cancel")
    expect party.details() == before

    ann.click(give_cys_seat)
    ann.click("Give it away")
    expect ann.texts(css(".name")) == ["Ann (you)", "Bo", "Cy's stand-in (computer)"]
    expect offers(ann).is_empty()
    wait(2s)
    expect ann.count(css(".dish.seat-2")) == 1
    expect cy.texts(css("h1"))
      == ["This picnic has been called off, or you don't have a seat at it."]

    party.play_games([[1, 0, 0]])
    expect party.people.map(player => player.send(Server.results.mine()).outings.size) == [1, 1, 0]
  })
}

test "a guest who moves while the host is being asked keeps their seat for ten more minutes"
    with test_tabs {
  set_time_limit(120s)
  play(() => {
    party = waiting_for_cy()
    wait(10m)
    ann = party.open_tab(0)
    ann.click(give_cys_seat)
    party.send_move(party.people[2], :place(at(8, 6), :salad))
    wait_began_at = party.details().changed_at
    due = wait_began_at + 10m
    wait(2s)
    ann.click("Give it away")
    expect ann.has_text(css("body"), too_soon) and ann.is_visible("Cy is choosing an edge")
    expect names_at(party) == ["Ann", "Bo", "Cy"]

    for (time, offered) in [(due - 1s, false), (due + lag, true)] {
      wait(time - Clock.now())
      expect ann.is_visible(give_cys_seat) == offered
      expect party.host().send(Server.absences.give_seat(party.id, 1)) fails e
        and e.message == not_their_turn
    }
  })
}

test "a question about one guest never gives away the seat of the next" with test_tabs {
  set_time_limit(120s)
  play(() => {
    party = waiting_for_cy()
    wait(10m)
    ann = party.open_tab(0)
    ann.click(give_cys_seat)
    for move in [Move.place(at(8, 6), :salad), Move.unfold(:east)] {
      party.send_move(party.people[2], move)
    }

    wait(11m)
    ann.click("Give it away")
    expect names_at(party) == ["Ann", "Bo", "Cy"] and ann.has_text(css("body"), not_their_turn)
    expect offers(ann) == ["Give Bo's seat to the computer"]
  })
}

test "in a match, nobody is waited for between games, and the host's seat is never given away"
    with test_tabs {
  set_time_limit(120s)
  play(() => {
    party = started_match(["Ann", "Bo", "Cy"], county: pie_on_g7())
    id = party.id
    party.play_games([[0, 1, 0]])
    wait(1h)
    ann = party.open_tab(0)
    expect offers(ann).is_empty()
    expect party.host().send(Server.absences.give_seat(id, each(1, 2))) fails _

    party.press_next(seat: 2)
    wait(10m - 1s)
    expect offers(ann).is_empty()
    wait(1s + lag)
    ann.click("Give Bo's seat to the computer")
    ann.click("Give it away")
    expect table_rows(ann)[0] == "1 Bo's stand-in 1 0 1 1"
    ann.click("Game 1")
    ann.type("Look back", "2")
    expect ann.is_visible("Bo (left) set pie on G7. Bo (left) +1.")
    ann.close()

    wait(2s)
    party.send_move(party.people[2], :place(at(8, 7), :salad))
    wait(1h)
    tab = party.open_tab(0)
    expect tab.is_visible("Your turn to set a dish") and offers(tab).is_empty()
    for player in party.people { expect player.send(Server.absences.give_seat(id, 0)) fails _ }
    expect names_at(party) == ["Ann", "Bo's stand-in", "Cy"]
  })
}

test "on a phone, the offer fits even the longest name" with test_tabs {
  set_time_limit(120s)
  play(() => {
    name = "W".repeat(100)
    party = gather(ann_and([name])).started()
    party.send_move(party.host(), :place(at(6, 6), :pie))
    wait(10m)
    tab = party.open_tab(0)
    tab.resize(360, 740)
    expect not tab.overflows_horizontally(css(".give-seat"))
    expect not tab.overflows_horizontally(css("html"))
    tab.click("Give {name}'s seat to the computer")
    expect not tab.overflows_horizontally(css("dialog"))
  })
}
