import random
import tasks
import server/backend
import server/saved_state
import server/scenarios { kill, start, wait }
import ../share/county { County, PlayerCount }
import ../share/game { at, legal_moves, small_game }
import ./account { joined }
import ./hosting
import ./main { play }
import ./matches { Match }
import ./picnics { Party }
import ./results
import ./talk
import ./turns { send_move }

with scenarios

const too_soon = "Their turn hasn't waited ten minutes, so they keep their seat."

// Ann hosts Bo and Cy. Ann sets pie on G7, Bo sets salad on H7, and it's Cy's turn.
fn waiting_for_cy() -> Match {
  played = matches.started_by(
    ["Ann", "Bo", "Cy"].map(name => joined(name)),
    county: results.pie_on_g7(),
    is_match: false,
  )
  send_move(played.party, played.people[0], :place(at(6, 6), :pie))
  send_move(played.party, played.people[1], :place(at(7, 6), :salad))
  played
}

fn seat_names(played: Match) -> List<Text> { played.details().guests.map(guest => guest.name) }

test "only the host gives a seat away, and only that of the guest whose turn has waited" {
  play(() => {
    played = waiting_for_cy()
    Party { id, ann, bo } = played.party
    wait(9m)
    expect ann.send(Server.absences.give_seat(id, 2)) fails e and e.message == too_soon
    kill()
    start([])
    played.people[2].send(Server.talk.say(id, "Back soon"))
    wait(1m)

    before = played.details()
    for guest in played.people[1..] {
      expect guest.send(Server.absences.give_seat(id, 2)) fails e and e.kind is :forbidden
    }

    expect joined("Mal").send(Server.absences.give_seat(id, 2)) fails e and e.kind is :not_found
    for seat in [0, 1, 3, -1, 1 << 40] {
      expect ann.send(Server.absences.give_seat(id, seat)) fails e and e.message == not_their_turn
    }

    wait(1h)
    expect played.details() == before
    ann.send(Server.absences.give_seat(id, 2))
    expect seat_names(played) == ["Ann", "Bo", "Cy's stand-in"]
    expect ann.send(Server.talk.recent(id)).map(line => line.speaker) == ["Cy (left)"]
    expect ann.send(Server.absences.give_seat(id, 2)) fails e and e.message == not_their_turn
  })
}

test "the wait starts afresh when someone else leaves" {
  play(() => {
    played = waiting_for_cy()
    Party { id, ann, bo } = played.party
    wait(1h)
    bo.send(Server.guests.leave(id))
    wait(9m)
    expect ann.send(Server.absences.give_seat(id, 2)) fails e and e.message == too_soon
    wait(1m)
    ann.send(Server.absences.give_seat(id, 2))
  })
}

test "if a guest moves as the host gives their seat away, just one of those happens" {
  play(() => {
    played = waiting_for_cy()
    id = played.party.id
    wait(10m)
    simulate(only: [], () => {
      statuses = tasks.map_index(3, i => if i == 0 {
        played.people[2].post_call(Server.turns.make_move(id, 2, :place(at(8, 6), :salad))).status()
      } else {
        played.party.ann.post_call(Server.absences.give_seat(id, 2)).status()
      })

      now = played.details()
      expect (statuses, now.moves.size, now.guests[2].is_computer) is ([200, 400, 400], 3, false)
        | ([404, 200, 400], 2, true)
        | ([404, 400, 200], 2, true)
    })
  })
}

test "a seat is given away whole or not at all, even if the server crashes or its disk fails" {
  play(() => {
    played = waiting_for_cy()
    wait(10m)
    reply =
      simulate(() => played.party.ann.post_call(Server.absences.give_seat(played.party.id, 2)))
    is_given = played.details().guests[2].is_computer
    expect is_given or reply.end != :status(200)
    expect played.people[2].send(Server.picnics.mine()).is_empty() == is_given
  })
}

// ## Random matches, against a stopwatch that's kept as they're played

test "whoever asks whenever, a seat goes just when its turn has waited, and as if its guest left" (
  seats: PlayerCount,
  seed: Int,
) {
  set_time_limit(120s)
  var db = state.empty_state(), rng = random.new(seed), now = Moment.epoch()
  var host = saved_state.fake_tx("0", now)
  id = hosting.create(edit db, edit host, results.pie_on_g7(), "Match")
  for seat in 0..seats {
    var guest = saved_state.fake_tx("{seat}", now)
    db.names.put("{seat}", "Guest {seat}")
    _ = guests.accept(edit db, edit guest, db.hosted("0", id).invitation)
  }

  hosting.set_match(edit db, edit host, id, true)
  hosting.start(edit db, edit host, id)
  var waited = 0s, is_here = List.filled(seats, true)
  for _ in 0..100 {
    // Time always passes, since two fake transactions at one instant would make the same id.
    pause = rng.choice([1ms, 5m, 10m - 1ms, 10m]) else never
    now += pause
    waited += pause
    picnic = db.hosted("0", id)
    game = picnic.game() else panic("it has started")
    (who, seat) = (if rng.below(2) == 0 { 0 } else { rng.below(seats) }, rng.below(seats))
    var tx = saved_state.fake_tx("{who}", now)
    match rng.below(12) {
      0..=6 => {
        if who == 0
            and seat != 0
            and is_here[seat]
            and game.seat_to_move() == seat
            and waited >= 10m {
          var if_left = copy db, leaver = saved_state.fake_tx("{seat}", now)
          guests.leave(edit if_left, edit leaver, id)
          give_seat(edit db, edit tx, id, seat)
          expect db.hosted("0", id) == if_left.hosted("0", id)
          (is_here[seat], waited) = (false, 0s)
        } else {
          expect give_seat(edit db, edit tx, id, seat) fails _
          expect db.hosted("0", id) == picnic
        }
      }
      7 if who != 0 and is_here[who] and picnic.stage is not :finished(_) and rng.below(4) == 0 => {
        guests.leave(edit db, edit tx, id)
        (is_here[who], waited) = (false, 0s)
      }
      7 => talk.say(edit db, edit tx, id, "Hello") catch _ {}
      else => {
        if picnic.stage is :finished(_) { return }
        if picnic.stage is :between_games(_) {
          var presser = saved_state.fake_tx("0", now)
          matches.next_game(edit db, edit presser, id, picnic.game_index())
        } else {
          db.save_picnic(tx, id, picnic.with_move(rng.choice(legal_moves(game)) else never))
        }

        waited = 0s
      }
    }

    expect db.hosted("0", id).players.map(player => player is :person(_)) == is_here
  }
}
