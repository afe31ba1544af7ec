import test_tabs { css }
import server/scenarios { anonymous, becomes_true, consistently, kill, wait }
import ../share/county { CountySize }
import ../share/game { at }
import ./absences
import ./account { joined }
import ./helpers/counties { pie_map, test_county, whole_game }
import ./helpers/parties { Party, gather, gathered, started, started_match }
import ./helpers/screens { click_slowly }
import ./main { play }
import ./picnics
import ./results

with scenarios

test "the host adds, changes and removes villages, but only inside the county" {
  play(() => {
    party = gathered()
    party.host().send(Server.hosting.set_village(party.id, at(14, 0), :salad))
    party.host().send(Server.hosting.set_village(party.id, at(11, 6), :cheese))
    party.host().send(Server.hosting.set_village(party.id, at(10, 7), none))
    villages = party.details().county.villages
    expect villages.get(at(14, 0)) == Food.salad and villages.get(at(11, 6)) == Food.cheese
    expect villages.size == 6 and not villages.has(at(10, 7))

    for outside in [at(15, 0), at(0, -1), at(1 << 40, 0)] {
      expect party.host().send(Server.hosting.set_village(party.id, outside, :pie)) fails e
        and e.message == "That square is outside the county."
    }
  })
}

test "a hand-made request can't put a village outside the county" {
  play(() => {
    party = gathered()
    (x, status) = each((14, 200), (15, 400), (-1, 400))
    county = `{"size":"small","villages":[[{"x":X,"y":0},"pie"]]}`.replace("X", "{x}")
    reply = party.host()
      .with_header("idempotency-key", "k1")
      .post("/_calls/hosting/lay_out", "\{\"id\":\"{party.id}\",\"county\":{county}\}")
    expect reply.status() == status
    expect (party.details().county == test_county()) == (status != 200)
  })
}

test "a guest, a stranger and a visitor are each refused what's for the host" {
  play(() => {
    (party, stranger) = (gathered(), joined("Mal"))
    for call in [
      Server.hosting.lay_out(party.id, test_county()),
      Server.hosting.set_village(party.id, at(0, 0), :pie),
      Server.hosting.set_match(party.id, true),
      Server.hosting.start(party.id),
      Server.hosting.call_off(party.id),
      Server.guests.add_computer(party.id),
      Server.guests.new_link(party.id),
      Server.absences.give_seat(party.id, 1),
      Server.guests.remove(party.id, calls.Seen.of(party.details().guests[1])),
    ] {
      expect party.guest().send(call) fails e and e.message == "Only the host can do that."
      expect stranger.send(call) fails e and e.kind is :not_found
      expect anonymous().send(call) fails e and e.kind is :signed_out
    }
  })
}

test "a picnic that's called off is gone for everyone" {
  play(() => {
    party = gathered()
    party.host().send(Server.hosting.call_off(party.id))
    expect party.guest().send(Server.picnics.mine()).is_empty()
    expect party.details() fails e and e.message.contains("called off")
  })
}

test "a picnic needs a second player and a village before it starts" {
  play(() => {
    party = gathered()
    alone = party.host().send(Server.hosting.create(test_county(), "Just me"))
    expect party.host().send(Server.hosting.start(alone)) fails e
      and e.message.contains("two players")
    party.host().send(Server.hosting.lay_out(party.id, County { size: :small, villages: Map() }))
    expect party.host().send(Server.hosting.start(party.id)) fails e
      and e.message.contains("nobody to feed")
  })
}

test "nobody hosts more than twenty unfinished picnics" {
  play(() => {
    party = started()
    another = Server.hosting.create(test_county(), "Another")
    for _ in 0..19 { _ = party.host().send(another) }
    expect party.host().send(another) fails e and e.message.contains("hosting 20 picnics already")
    party.play_until(12)
    _ = party.host().send(another)
    expect party.host().send(another) fails e and e.message.contains("hosting 20 picnics already")
  })
}

// ## The daily limit

fn play_through(party: Party) { party.started().play_until(whole_game.size) }

// Ann and Bo finish this many, one a minute. Returns the first.
fn finish_many(count: Int) -> Party {
  first = gathered()
  for number in 0..count {
    play_through(if number == 0 { first } else { gather(first.people) })
    wait(1m)
  }

  first
}

const enough_for_today = "You've hosted 50 or more picnics that finished in the last 24 hours, "
  + "counting each game of a match. You can host again later."

test "someone who has hosted fifty picnics in a day is told to wait, but can still be a guest"
    with test_tabs {
  set_time_limit(120s)
  play(() => {
    first = finish_many(50)
    (ann, again) = (first.host(), Server.hosting.play_again(first.id))
    another = Server.hosting.create(test_county(), "One more")
    for call in [another, again] {
      expect ann.send(call) fails e and e.message == enough_for_today
    }

    tab = ann.open_tab("/")
    tab.type("Name of the picnic", "One more")
    tab.click("Host a picnic")
    expect tab.is_visible(enough_for_today)
    tab.close()
    rematch_tab = first.open_tab(0)
    rematch_tab.click("Play again")
    expect rematch_tab.has_text(css("body"), enough_for_today)
    rematch_tab.close()

    rematch = first.guest().send(again)
    expect ann.send(again) == rematch and ann.send(Server.picnics.one(rematch)).my_seat == 1

    kill()
    scenarios.start([])
    wait(first.details().changed_at + 24h - 10s - Clock.now())
    expect ann.send(another) fails e and e.message == enough_for_today
    wait(20s)
    _ = ann.send(another)
    expect ann.send(Server.results.mine()).outings.size == 50
  })
}

test "removing picnics from Results doesn't get a host round the daily limit, or prolong it" {
  set_time_limit(120s)
  play(() => {
    first = finish_many(50)
    (ann, ended_at) = (first.host(), first.details().changed_at)
    for line in ann.send(Server.results.mine()).outings {
      for player in [ann, first.guest()] { player.send(Server.results.remove(line.id)) }
    }

    another = Server.hosting.create(test_county(), "One more")
    wait(ended_at + 24h - 10s - Clock.now())
    expect ann.send(another) fails e and e.message == enough_for_today
    wait(20s)
    _ = ann.send(another)
  })
}

test "the daily limit doesn't stop the picnics that a host already has" {
  set_time_limit(120s)
  play(() => {
    first = finish_many(49)
    for party in [gather(first.people), gather(first.people)] { play_through(party) }
    expect first.host().send(Server.results.mine()).outings.size == 51
    expect gather(first.people) fails e and e.message == enough_for_today
  })
}

test "a finished match counts as its number of games, and one that's begun can be finished" {
  set_time_limit(120s)
  play(() => {
    (singles, seats, can_host) = each((46, 3, true), (47, 3, false), (49, 6, false))
    first = finish_many(singles)
    others = ["Cy", "Di", "Ed", "Flo"][..seats - 2].map(name => joined(name))
    party = gather(first.people + others, county: pie_map(), is_match: true).started()
    another = Server.hosting.create(test_county(), "One more")
    for game in 0..seats {
      if game > 0 {
        _ = first.host().send(another)
        party.press_next()
      }

      party.play_out(List.filled(seats, 0))
    }

    expect party.details().stage is :finished(_)
    reply = first.host().post_call(another)
    expect if can_host { reply.status() == 200 } else { reply.contains(enough_for_today) }
  })
}

test "a match counts as one unfinished picnic" {
  play(() => {
    party = started_match(["Ann", "Bo", "Cy"])
    party.play_out([0, 0, 0])
    if each(false, true) { party.press_next() }
    another = Server.hosting.create(test_county(), "Another")
    for _ in 0..19 { _ = party.host().send(another) }
    expect party.host().send(another) fails e and e.message.contains("hosting 20 picnics")
  })
}

// ## Through the page

test "the host dots the map by clicks and keys, and a guest watches" with test_tabs {
  play(() => {
    party = gathered()
    (ann, bo) = party.open_tabs()
    ann.click("Clear the map")
    ann.click("C2")
    ann.click(css("button.food-pie"))
    ann.click("A1")
    ann.press("right")
    ann.press("enter")
    ann.click("A1")
    expect ann.texts(css(".choices small"))
      == ["1 village", "0 villages", "1 village", "0 villages"]

    wait(2s)
    expect bo.count(css(".village")) == 2
    expect bo.attribute(css(".village.food-pie"), "aria-label") == "B1: Much Peckwick wants pie"
    expect bo.count(css(".square")) == 0 and not bo.is_visible("Start the picnic")
    expect ann.count(css(".square")) == 225 and ann.is_visible("Start the picnic")
  })
}

test "a click changes a village's food, and a second takes the village away" with test_tabs {
  play(() => {
    party = gathered()
    tab = party.open_tab(0)
    expect tab.attribute(css("button.food-berries"), "aria-pressed") == "true"
    tab.click("L7")
    expect party.details().county.villages.get(at(11, 6)) == Food.berries
    expect tab.count(css(".village")) == 6
    expect tab.texts(css(".choices small"))
      == ["2 villages", "1 village", "2 villages", "1 village"]

    tab.click("L7")
    expect not party.details().county.villages.has(at(11, 6))
    expect tab.texts(css(".choices small")) == ["1 village", "1 village", "2 villages", "1 village"]
  })
}

test "a title has up to 60 characters, however many bytes they take" with test_tabs {
  play(() => {
    tab = joined("Ann").open_tab("/")
    tab.type("Name of the picnic", "é".repeat(61))
    tab.click("Host a picnic")
    expect tab.is_visible("Name your picnic, in up to 60 characters.") and tab.address() == "/"
    tab.type("Name of the picnic", "é".repeat(60))
    tab.click("Host a picnic")
    expect tab.texts(css("h1")) == ["é".repeat(60)]
  })
}

test "the host chooses one game or a match, and a guest and the invitation show which"
    with test_tabs {
  play(() => {
    party = gathered()
    (ann, bo) = party.open_tabs()
    cy = joined("Cy").open_tab("/invitations/{party.details().invitation}")
    expect not party.details().is_match
    for choice in ["One game", "Match", "One game"] {
      if ann.attribute(css("button", text: choice), "aria-pressed") != "true" { ann.click(choice) }
      wait(2s)
      expect party.details().is_match == (choice == "Match")
      for tab in [ann, bo, cy] { expect tab.texts(css(".match-note b")) == ["{choice}."] }
    }

    expect bo.count(css(".segmented")) == 0
  })
}

test "on a slow network, a match that's chosen just before the start is still played"
    with test_tabs {
  play(() => {
    party = gathered()
    tab = party.open_tab(0)
    click_slowly(tab, "Match")
    tab.click("Start the picnic")
    wait(10s)
    expect party.details().is_match and party.details().stage is :playing
  })
}

test "choosing another size scatters a new county, which can be undone" with test_tabs {
  play(() => {
    party = gathered()
    tab = party.open_tab(0)
    tab.click("21 × 21")
    expect tab.count(css(".village")) == 104
    tab.click("Undo")
    expect party.details().county == test_county()
  })
}

test "a host who tries two sizes can get back the map that they made" with test_tabs {
  play(() => {
    party = gathered()
    tab = party.open_tab(0)
    tab.click("21 × 21")
    tab.click("27 × 27")
    tab.click("Undo")
    expect party.details().county == test_county()
  })
}

// A notice stays for as long as the pointer is on it, so it mustn't come up over its own button.
test "Undo is no longer offered a while after the map is cleared" with test_tabs {
  play(() => {
    party = gathered()
    tab = party.open_tab(0)
    tab.click("Clear the map")
    expect tab.is_visible("Undo")
    wait(1m)
    expect not tab.is_visible("Undo")
  })
}

test "on a slow network, a second click takes the village away again" with test_tabs {
  play(() => {
    party = gathered()
    tab = party.open_tab(0)
    click_slowly(tab, "A1")
    click_slowly(tab, "A1")
    wait(10s)
    expect party.details().county == test_county() and tab.count(css(".village")) == 6
  })
}

test "on a slow network, Undo brings back a village that was still being sent" with test_tabs {
  play(() => {
    party = gathered()
    tab = party.open_tab(0)
    click_slowly(tab, "A1")
    click_slowly(tab, "Clear the map")
    expect becomes_true(10s, () => tab.is_visible("Undo"))
    wait(each(0s, 5s))
    tab.click("Undo")
    wait(10s)
    expect party.details().county == test_county().with_village(at(0, 0), :berries)
    expect tab.count(css(".village")) == 7
  })
}

test "on a slow network, a village stays on the map while the next ones are being sent"
    with test_tabs {
  play(() => {
    party = gathered()
    tab = party.open_tab(0)
    for square in ["A1", "B1"] { click_slowly(tab, square) }
    expect consistently(3s, () => tab.count(css(".village")) == 8)
    click_slowly(tab, "A1")
    expect consistently(5s, () => tab.count(css(".village")) == 7)
    expect party.details().county == test_county().with_village(at(1, 0), :berries)
  })
}

test "a village that couldn't be saved comes off the map again" with test_tabs {
  play(() => {
    party = gathered()
    tab = party.open_tab(0)
    tab.set_network(:offline)
    tab.click("A1")
    expect tab.count(css(".village")) == 7
    wait(1m)
    expect tab.count(css(".village")) == 6 and party.details().county == test_county()
  })
}

type MapStep = scatter | clear | resize | dot | undo | pause
type MapSteps = List<MapStep> where it.size <= 5

test "Undo brings back the map as the host last made it or let it stand" (steps: MapSteps)
    with test_tabs {
  set_time_limit(120s)
  play(() => {
    party = gathered()
    tab = party.open_tab(0)
    var kept = test_county()
    for step in steps {
      match step {
        :scatter => tab.click("Scatter again")
        :clear => tab.click("Clear the map")
        :resize =>
          tab.click(if party.details().county.size is :small { "21 × 21" } else { "15 × 15" })
        :dot => tab.click("A1")
        :pause => wait(1m)
        :undo => if tab.is_visible("Undo") { tab.click("Undo") }
      }

      if step is :dot | :undo | :pause { kept = party.details().county }
    }

    tab.click("Scatter again")
    tab.click("Undo")
    expect party.details().county == kept
  })
}

type Lag = prompt | late_request | late_reply
type SlowSteps = List<(MapStep, Lag)> where it.size <= 12

// What doesn't depend on a scattering's luck. It never puts a village on the middle square.
fn outline(county: County) -> (CountySize, Int, Food?) {
  middle = county.size.side / 2
  (county.size, county.villages.size, county.villages.get(at(middle, middle)))
}

test "whatever the host presses, the map ends as it would on a fast network" (steps: SlowSteps)
    with test_tabs {
  set_time_limit(120s)
  play(() => {
    fast = gathered()
    slow = gather([fast.guest()], title: "Slow")
    (fast_tab, slow_tab) = (fast.open_tab(0), slow.open_tab(0))
    for (step, lag) in steps {
      is_small = fast.details().county.size is :small
      target: Str = match step {
        :scatter => "Scatter again"
        :clear => "Clear the map"
        :resize => if is_small { "21 × 21" } else { "15 × 15" }
        :dot => if is_small { "H8" } else { "K11" }
        :undo if fast_tab.is_visible("Undo") => "Undo"
        :undo | :pause => {
          wait(3s)
          continue
        }
      }

      match lag {
        :prompt => {}
        :late_request => slow_tab.set_network(:late_request(2s), optional: true)
        :late_reply => slow_tab.set_network(:late_reply(2s), optional: true)
      }

      for tab in [fast_tab, slow_tab] { tab.click(target) }
      expect slow_tab.count(css(".village")) == fast_tab.count(css(".village"))
    }

    wait(1m)
    expect outline(slow.details().county) == outline(fast.details().county)
  })
}

test "a guest is told when the host calls the picnic off" with test_tabs {
  play(() => {
    (ann, bo) = gathered().open_tabs()
    ann.click("Call off")
    ann.click("Call it off")
    expect ann.address() == "/"
    expect becomes_true(5s, () => bo.has_text(css("h1"), "This picnic has been called off"))
  })
}
