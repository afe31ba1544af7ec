// How many picnics one person may host.
import test_tabs { css }
import server/scenarios { kill, start, wait }
import ./account { joined }
import ./helpers/counties { pie_map, test_county, whole_game }
import ./helpers/parties { Party, gather, gathered, started, started_match }
import ./hosting
import ./main { play }
import ./picnics
import ./results

with scenarios

// ## Unfinished picnics

test "nobody hosts more than twenty unfinished picnics" {
  play(() => {
    party = started()
    another = Server.hosting.create(test_county(), "Another")
    for _ in 0..19 { _ = party.host().send(another) }
    expect party.host().send(another) fails e and e.message.contains("hosting 20 picnics already")
    party.play_until(12)
    _ = party.host().send(another)
    expect party.host().send(another) fails e and e.message.contains("hosting 20 picnics already")
  })
}

test "a match counts as one unfinished picnic" {
  play(() => {
    party = started_match(["Ann", "Bo", "Cy"])
    party.play_out([0, 0, 0])
    if each(false, true) { party.press_next() }
    another = Server.hosting.create(test_county(), "Another")
    for _ in 0..19 { _ = party.host().send(another) }
    expect party.host().send(another) fails e and e.message.contains("hosting 20 picnics")
  })
}

// ## The daily limit

fn play_through(party: Party) { party.started().play_until(whole_game.size) }

// Ann and Bo finish this many, one a minute. Returns the first.
fn finish_many(count: Int) -> Party {
  first = gathered()
  for number in 0..count {
    play_through(if number == 0 { first } else { gather(first.people) })
    wait(1m)
  }

  first
}

const enough_for_today = "You've hosted 50 or more picnics that finished in the last 24 hours, "
  + "counting each game of a match. You can host again later."

test "someone who has hosted fifty picnics in a day is told to wait, but can still be a guest"
    with test_tabs {
  set_time_limit(120s)
  play(() => {
    first = finish_many(50)
    (ann, again) = (first.host(), Server.hosting.play_again(first.id))
    another = Server.hosting.create(test_county(), "One more")
    for call in [another, again] {
      expect ann.send(call) fails e and e.message == enough_for_today
    }

    tab = ann.open_tab("/")
    tab.type("Name of the picnic", "One more")
    tab.click("Host a picnic")
    expect tab.is_visible(enough_for_today)
    tab.close()
    rematch_tab = first.open_tab(0)
    rematch_tab.click("Play again")
    expect rematch_tab.has_text(css("body"), enough_for_today)
    rematch_tab.close()

    rematch = first.guest().send(again)
    expect ann.send(again) == rematch and ann.send(Server.picnics.one(rematch)).my_seat == 1

    kill()
    start([])
    ended_at = first.details().changed_at
    wait(ended_at + 24h - 10s - Clock.now())
    expect ann.send(another) fails e and e.message == enough_for_today
    wait(20s)
    _ = ann.send(another)
    expect ann.send(Server.results.mine()).outings.size == 50
  })
}

test "removing picnics from Results doesn't get a host round the daily limit, or prolong it" {
  set_time_limit(120s)
  play(() => {
    first = finish_many(50)
    (ann, ended_at) = (first.host(), first.details().changed_at)
    for line in ann.send(Server.results.mine()).outings {
      for player in [ann, first.guest()] { player.send(Server.results.remove(line.id)) }
    }

    another = Server.hosting.create(test_county(), "One more")
    wait(ended_at + 24h - 10s - Clock.now())
    expect ann.send(another) fails e and e.message == enough_for_today
    wait(20s)
    _ = ann.send(another)
  })
}

test "the daily limit doesn't stop the picnics that a host already has" {
  set_time_limit(120s)
  play(() => {
    first = finish_many(49)
    for party in [gather(first.people), gather(first.people)] { play_through(party) }
    expect first.host().send(Server.results.mine()).outings.size == 51
    expect gather(first.people) fails e and e.message == enough_for_today
  })
}

test "a finished match counts as its number of games, and one that's begun can be finished" {
  set_time_limit(120s)
  play(() => {
    (singles, seats, can_host) = each((46, 3, true), (47, 3, false), (49, 6, false))
    first = finish_many(singles)
    others = ["Cy", "Di", "Ed", "Flo"][..seats - 2].map(name => joined(name))
    party = gather(first.people + others, county: pie_map(), is_match: true).started()
    another = Server.hosting.create(test_county(), "One more")
    for game in 0..seats {
      if game > 0 {
        _ = first.host().send(another)
        party.press_next()
      }

      party.play_out(List.filled(seats, 0))
    }

    expect party.details().stage is :finished(_)
    reply = first.host().post_call(another)
    expect if can_host { reply.status() == 200 } else { reply.contains(enough_for_today) }
  })
}
