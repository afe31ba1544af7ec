import random
import tasks
import test_tabs { css }
import server/saved_state
import server/scenarios { wait }
import ../share/computer
import ../share/game { at }
import ./account { all_joined, joined }
import ./helpers/counties { pie_on_g7, test_county, whole_game }
import ./helpers/parties { Party, gather, started }
import ./main { play }
import ./picnics
import ./results
import ./talk

with scenarios

// ## Starting one, and joining it

test "two players who ask for a rematch at once get the same one, but not before the end" {
  play(() => {
    party = started()
    again = Server.hosting.play_again(party.id)
    expect party.guest().send(again) fails e and e.message == "Finish this picnic first."
    party.play_until(12)
    expect joined("Mal").send(again) fails e and e.kind is :not_found
    simulate(only: [], () => {
      ids = tasks.map_index(2, i => if i == 0 {
        party.host().send(again)
      } else {
        party.guest().send(again)
      })

      expect ids[0] == ids[1] and party.guest().send(Server.picnics.one(ids[0])).guests.size == 2
    })
  })
}

test "a rematch keeps the computer guests, but not a stand-in for someone who left" {
  play(() => {
    party = gather(all_joined(["Ann", "Bo"]), computers: 1).started()
    party.guest().send(Server.guests.leave(party.id))
    loop {
      party.send_move(party.host(), computer.choose_move(party.game()) else break)
      wait(10s)
    }

    rematch =
      party.host().send(Server.picnics.one(party.host().send(Server.hosting.play_again(party.id))))
    expect rematch.guests.map(guest => guest.name) == ["Ann", "Aunt Mabel"]
    record = party.host().send(Server.results.mine())
    expect record.outings.size == 1
    expect record.rivals.map(rival => rival.name)
      == ["Bo's stand-in (computer)", "Aunt Mabel (computer)"]
    expect party.guest().send(Server.results.mine()).outings.is_empty()
  })
}

test "one player starts a rematch, and the other is offered a seat" with test_tabs {
  play(() => {
    party = started()
    party.play_until(12)
    (ann, bo) = party.open_tabs()
    bo.click("Play again")
    expect bo.texts(css(".name")) == ["Bo (you)"]
    wait(2s)
    ann.click("Join the rematch")
    expect ann.texts(css(".name")) == ["Bo", "Ann (you)"]
  })
}

test "a rematch has the title and the county's size, but new villages and an empty chat"
    with test_tabs {
  set_time_limit(120s)
  play(() => {
    one_village = County { size: :large, villages: Map.of([at(0, 0)], it => (it, Food.pie)) }
    party = gather(all_joined(["Ann", "Bo"]), county: one_village).started()
    party.host().send(Server.talk.say(party.id, "Good luck"))
    party.play_out([0, 0])
    bo = party.open_tab(1)
    expect bo.texts(css(".lines p")) == ["Ann: Good luck"]
    bo.click("Play again")

    expect bo.address() != "/picnics/{party.id}" and bo.texts(css("h1")) == ["Sunday lunch"]
    expect bo.texts(css(".match-note b")) == ["One game."] and bo.count(css(".lines p")) == 0
    expect bo.attribute(css("button", text: "27 × 27"), "aria-pressed") == "true"
    expect bo.count(css(".village")) == 176
    expect bo.texts(css(".choices small")) == List.filled(4, Text("44 villages"))
  })
}

test "a player isn't asked to join a rematch that has started without them" with test_tabs {
  play(() => {
    party = started()
    party.play_until(12)
    rematch = party.host().send(Server.hosting.play_again(party.id))
    party.host().send(Server.guests.add_computer(rematch))
    party.host().send(Server.hosting.start(rematch))
    expect not party.open_tab(1).is_visible("Join the rematch")
  })
}

// ## A rematch whose link has changed

const link_notice = "Ask the rematch's host for its link."

// Ann, Bo and Cy finish a picnic, and this many of them ask to play again, starting with Ann.
// Returns that picnic and its rematch.
fn rematch_for(count: Int) -> (Party, Party) {
  people = all_joined(["Ann", "Bo", "Cy"])
  first = gather(people, county: pie_on_g7()).started()
  first.play_games([[1, 0, 0]])
  ids = people[..count].map(player => player.send(Server.hosting.play_again(first.id)))
  (first, Party { id: ids[0], people: people[..count] })
}

fn expect_led_to_rematch(first: Party, seat: Int, rematch: Party) {
  tab = first.open_tab(seat)
  tab.click("Join the rematch")
  expect tab.address() == "/picnics/{rematch.id}"
  tab.close()
}

// The earlier picnic says this in place of its button, and asking anyway changes nothing.
fn expect_kept_out(first: Party, seat: Int, notice: Str, refusal: Str) {
  (player, tab) = (copy first.people[seat], first.open_tab(seat))
  expect tab.is_visible(notice) and tab.count(css(".turn button")) == 0
  tab.close()
  expect player.send(Server.hosting.play_again(first.id)) fails e and e.message == refusal
  expect player.send(Server.picnics.mine()).map(shown => shown.id) == [first.id]
}

test "after a new link, a player needs it to get into the rematch" {
  play(() => {
    party = started()
    party.play_until(12)
    again = Server.hosting.play_again(party.id)
    id = party.host().send(again)
    party.host().send(Server.guests.new_link(id))
    expect party.guest().send(again) fails e and e.message == link_notice
    code = party.host().send(Server.picnics.one(id)).invitation
    expect party.guest().send(Server.guests.accept(code)) == id
  })
}

test "a guest who is removed from a rematch can't come back by asking again" {
  play(() => {
    party = started()
    party.play_until(12)
    again = Server.hosting.play_again(party.id)
    (id, _) = (party.host().send(again), party.guest().send(again))
    bo = party.host().send(Server.picnics.one(id)).guests[1]
    party.host().send(Server.guests.remove(id, calls.Seen.of(bo)))
    expect party.guest().send(again) fails e and e.message == link_notice
  })
}

test "someone who asks for the rematch as its link is changed has a seat exactly if told so" {
  play(() => {
    (first, rematch) = rematch_for(1)
    simulate(only: [], () => {
      statuses = tasks.map_index(3, i => if i == 0 {
        first.host().post_call(Server.guests.new_link(rematch.id)).status()
      } else {
        first.people[i].post_call(Server.hosting.play_again(first.id)).status()
      })

      for i, player in first.people {
        expected: List<Text> = match statuses[i] {
          200 => [rematch.id, first.id]
          400 if i > 0 => [first.id]
          else => panic("it got {statuses[i]}")
        }

        expect player.send(Server.picnics.mine()).map(shown => shown.id) == expected
      }
    })
  })
}

test "after a new link, the earlier picnic leads those with a seat to the same rematch"
    with test_tabs {
  set_time_limit(120s)
  play(() => {
    (first, rematch) = rematch_for(2)
    rematch.host().send(Server.guests.new_link(rematch.id))
    for seat in 0..2 { expect_led_to_rematch(first, seat, rematch) }

    cy = first.people[2]
    expect_kept_out(first, 2, link_notice, link_notice)
    code = rematch.details().invitation
    expect not cy.post_call(Server.picnics.one(first.id)).contains(code)
    _ = cy.send(Server.guests.accept(code))
    expect_led_to_rematch(first, 2, rematch)
  })
}

test "a rematch that a guest was removed from is the only one, until it's called off"
    with test_tabs {
  set_time_limit(120s)
  play(() => {
    (first, rematch) = rematch_for(3)
    (id, ann, bo) = (copy rematch.id, rematch.host(), rematch.guest())
    ann.send(Server.guests.remove(id, calls.Seen.of(rematch.details().guests[2])))
    expect_kept_out(first, 2, link_notice, link_notice)
    expect_led_to_rematch(first, 1, rematch)

    too_late = "The rematch is full, or has started without you."
    match each("call off", "fill", "finish") {
      "call off" => {
        ann.send(Server.hosting.call_off(id))
        for seat in 0..3 { expect first.open_tab(seat).is_visible("Play again") }
      }
      "fill" => {
        for _ in 0..4 { ann.send(Server.guests.add_computer(id)) }
        expect_kept_out(first, 2, too_late, "Every seat at this picnic is taken.")
      }
      else => {
        ann.send(Server.hosting.lay_out(id, pie_on_g7()))
        rematch.start()
        expect_kept_out(first, 2, too_late, "This picnic has already started.")
        rematch.play_games([[1, 0]])
        bo.send(Server.results.remove(id))
        expect_kept_out(
          first,
          1,
          "You've removed the rematch from your Results.",
          "You've removed that picnic from your Results.",
        )
      }
    }
  })
}

// ## After a removal from Results

test "a guest can still join the rematch of a picnic that its host has removed" {
  play(() => {
    party = started()
    party.play_until(whole_game.size)
    rematch = party.host().send(Server.hosting.play_again(party.id))
    party.host().send(Server.results.remove(party.id))
    expect party.guest().send(Server.hosting.play_again(party.id)) == rematch
  })
}

test "neither its invitation nor the picnic before it leads back into a removed rematch"
    with test_tabs {
  play(() => {
    party = started()
    party.play_until(whole_game.size)
    (ann, bo, again) = (party.host(), party.guest(), Server.hosting.play_again(party.id))
    rematch = Party { ..party, id: ann.send(again) }
    _ = bo.send(again)
    ann.send(Server.hosting.lay_out(rematch.id, test_county()))
    rematch.start()
    rematch.play_until(whole_game.size)
    code = rematch.details().invitation
    bo.send(Server.results.remove(rematch.id))

    tab = bo.open_tab("/invitations/{code}")
    expect tab.is_visible("You've removed this picnic from your Results.")
    expect not tab.is_visible("Go to your seat") and not tab.is_visible("Take a seat")
    tab.visit("/picnics/{party.id}")
    expect tab.is_visible("You've removed the rematch from your Results.")
    expect tab.count(css(".turn button")) == 0
    for call in [again, Server.guests.accept(code)] {
      expect bo.send(call) fails e and e.message == "You've removed that picnic from your Results."
      expect ann.send(call) == rematch.id
    }

    expect bo.send(Server.results.mine()).outings.map(line => line.id) == [party.id]
    expect bo.send(Server.picnics.mine()).map(shown => shown.id) == [party.id]
  })
}

// ## Random rematches

type RematchStep = bo_asks | bo_leaves | fill_up | remove_last | new_link | start_play | call_off
type RematchSteps = List<RematchStep> where it.size <= 4

test "whatever becomes of a rematch, its button is offered exactly when it would work" (
  steps: RematchSteps,
) with test_tabs {
  set_time_limit(120s)
  play(() => {
    party = started()
    party.play_until(12)
    (ann, bo, again) = (party.host(), party.guest(), Server.hosting.play_again(party.id))
    id = ann.send(again)
    ann.send(Server.guests.add_computer(id))

    // Some of these are refused, which leaves the rematch as it was.
    for step in steps {
      match step {
        :bo_asks => _ = bo.post_call(again)
        :bo_leaves => _ = bo.post_call(Server.guests.leave(id))
        :fill_up => for _ in 0..4 { _ = ann.post_call(Server.guests.add_computer(id)) }
        :remove_last => {
          seated = ann.send(Server.picnics.one(id)).guests catch _ { continue }
          _ = ann.post_call(Server.guests.remove(id, calls.Seen.of(seated[seated.size - 1])))
        }
        :new_link => _ = ann.post_call(Server.guests.new_link(id))
        :start_play => _ = ann.post_call(Server.hosting.start(id))
        :call_off => _ = ann.post_call(Server.hosting.call_off(id))
      }
    }

    is_offered = party.open_tab(1).count(css(".turn button")) == 1
    expect bo.post_call(again).status() == if is_offered { 200 } else { 400 }
  })
}

// The one rematch, as its host would note it down. The host is the first of `seats`.
data Table { id: Text, seats: List<Text>, has_new_link: Bool = false, has_started: Bool = false }

test "whoever does whatever, there's one rematch, and a changed link keeps out the unseated" (
  seed: Int,
) {
  people: List<Text> = ["ann", "bo", "cy"]
  var db = state.empty_state(), rng = random.new(seed), noted: Table? = none
  var founder = saved_state.fake_tx("ann", Moment.epoch())
  first = db.add_picnic(edit founder, Picnic {
    title: "Lunch",
    host_id: "ann",
    invitation: "first",
    county: test_county(),
    players: people.map(name => picnic.Player.person(name)),
    stage: :finished([1, 0, 0]),
    changed_at: Moment.epoch(),
  })

  for minute in 1..40 {
    (who, now) = (rng.choice(people) else never, Moment.epoch() + 1m * minute)
    var tx = saved_state.fake_tx(who, now)
    var table = copy (noted else {
      noted = Table { id: play_again(edit db, edit tx, first), seats: [who] }
      continue
    })

    var host = saved_state.fake_tx(table.seats[0], now)
    (id, saved) = (copy table.id, db.hosted(table.seats[0], table.id))
    seat = table.seats.find(who)
    match rng.below(12) {
      0 => {
        call_off(edit db, edit host, id)
        noted = none
        continue
      }
      1 if not table.has_started => {
        guests.new_link(edit db, edit host, id)
        table.has_new_link = true
      }
      2 | 3 if not table.has_started and seat is some(at) and at > 0 => {
        seen = calls.Seen.of(guests.list(db, saved, table.seats[0])[at])
        guests.remove(edit db, edit host, id, seen)
        _ = table.seats.remove(at)
        table.has_new_link = true
      }
      4 | 5 if seat is some(at) and at > 0 => {
        guests.leave(edit db, edit tx, id)
        _ = table.seats.remove(at)
      }
      6 | 7 if not table.has_started and seat is none => {
        _ = guests.accept(edit db, edit tx, saved.invitation)
        table.seats.push(who)
      }
      8 if not table.has_started and table.seats.size > 1 => {
        start(edit db, edit host, id)
        table.has_started = true
      }
      _ if seat is none and (table.has_new_link or table.has_started) => {
        expect play_again(edit db, edit tx, first) fails _
      }
      else => {
        expect play_again(edit db, edit tx, first) == id
        if seat is none { table.seats.push(who) }
      }
    }

    for name in people {
      user = backend.fake_user(name)
      offer = picnics.one(user, db, first).rematch
      if table.seats.has(name) {
        expect offer == guests.Welcome.seated(id)
        expect picnics.mine(user, db).map(it => it.id) == [id, first]
      } else {
        expect offer is some(:open | :closed(_))
        expect (offer is some(:closed(_))) == (table.has_new_link or table.has_started)
        expect picnics.mine(user, db).map(it => it.id) == [first]
      }
    }

    noted = table
  }
}
