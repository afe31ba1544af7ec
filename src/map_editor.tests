// How the host lays out the county, in hosting.stet and site/src/gathering.stet.
import test_tabs { css }
import server/scenarios { becomes_true, consistently, wait }
import ../share/county { County, CountySize, Food }
import ../share/game { at }
import ./helpers/counties { test_county }
import ./helpers/parties { gather, gathered }
import ./helpers/screens { click_slowly }
import ./hosting
import ./main { play }

with scenarios

test "the host adds, changes and removes villages, but only inside the county" {
  play(() => {
    party = gathered()
    party.host().send(Server.hosting.set_village(party.id, at(14, 0), :salad))
    party.host().send(Server.hosting.set_village(party.id, at(11, 6), :cheese))
    party.host().send(Server.hosting.set_village(party.id, at(10, 7), none))
    villages = party.details().county.villages
    expect villages.get(at(14, 0)) == Food.salad and villages.get(at(11, 6)) == Food.cheese
    expect villages.size == 6 and not villages.has(at(10, 7))

    for outside in [at(15, 0), at(0, -1), at(1 << 40, 0)] {
      expect party.host().send(Server.hosting.set_village(party.id, outside, :pie)) fails e
        and e.message == "That square is outside the county."
    }
  })
}

test "a hand-made request can't put a village outside the county" {
  play(() => {
    party = gathered()
    (x, status) = each((14, 200), (15, 400), (-1, 400))
    county = `{"size":"small","villages":[[{"x":X,"y":0},"pie"]]}`.replace("X", "{x}")
    reply = party.host()
      .with_header("idempotency-key", "k1")
      .post("/_calls/hosting/lay_out", "\{\"id\":\"{party.id}\",\"county\":{county}\}")
    expect reply.status() == status
    expect (party.details().county == test_county()) == (status != 200)
  })
}

// ## Through the page

test "the host dots the map by clicks and keys, and a guest watches" with test_tabs {
  play(() => {
    party = gathered()
    (ann, bo) = party.open_tabs()
    ann.click("Clear the map")
    ann.click("C2")
    ann.click(css("button.food-pie"))
    ann.click("A1")
    ann.press("right")
    ann.press("enter")
    ann.click("A1")
    expect ann.texts(css(".choices small"))
      == ["1 village", "0 villages", "1 village", "0 villages"]

    wait(2s)
    expect bo.count(css(".village")) == 2
    expect bo.attribute(css(".village.food-pie"), "aria-label") == "B1: Much Peckwick wants pie"
    expect bo.count(css(".square")) == 0 and not bo.is_visible("Start the picnic")
    expect ann.count(css(".square")) == 225 and ann.is_visible("Start the picnic")
  })
}

test "a click changes a village's food, and a second takes the village away" with test_tabs {
  play(() => {
    party = gathered()
    tab = party.open_tab(0)
    expect tab.attribute(css("button.food-berries"), "aria-pressed") == "true"
    tab.click("L7")
    expect party.details().county.villages.get(at(11, 6)) == Food.berries
    expect tab.count(css(".village")) == 6
    expect tab.texts(css(".choices small"))
      == ["2 villages", "1 village", "2 villages", "1 village"]

    tab.click("L7")
    expect not party.details().county.villages.has(at(11, 6))
    expect tab.texts(css(".choices small")) == ["1 village", "1 village", "2 villages", "1 village"]
  })
}

test "choosing another size scatters a new county, which can be undone" with test_tabs {
  play(() => {
    party = gathered()
    tab = party.open_tab(0)
    tab.click("21 × 21")
    expect tab.count(css(".village")) == 104
    tab.click("Undo")
    expect party.details().county == test_county()
  })
}

test "a host who tries two sizes can get back the map that they made" with test_tabs {
  play(() => {
    party = gathered()
    tab = party.open_tab(0)
    tab.click("21 × 21")
    tab.click("27 × 27")
    tab.click("Undo")
    expect party.details().county == test_county()
  })
}

// A notice stays for as long as the pointer is on it, so it mustn't come up over its own button.
test "Undo is no longer offered a while after the map is cleared" with test_tabs {
  play(() => {
    party = gathered()
    tab = party.open_tab(0)
    tab.click("Clear the map")
    expect tab.is_visible("Undo")
    wait(1m)
    expect not tab.is_visible("Undo")
  })
}

// ## On a slow network

test "on a slow network, a second click takes the village away again" with test_tabs {
  play(() => {
    party = gathered()
    tab = party.open_tab(0)
    click_slowly(tab, "A1")
    click_slowly(tab, "A1")
    wait(10s)
    expect party.details().county == test_county() and tab.count(css(".village")) == 6
  })
}

test "on a slow network, Undo brings back a village that was still being sent" with test_tabs {
  play(() => {
    party = gathered()
    tab = party.open_tab(0)
    click_slowly(tab, "A1")
    click_slowly(tab, "Clear the map")
    expect becomes_true(10s, () => tab.is_visible("Undo"))
    wait(each(0s, 5s))
    tab.click("Undo")
    wait(10s)
    expect party.details().county == test_county().with_village(at(0, 0), :berries)
    expect tab.count(css(".village")) == 7
  })
}

test "on a slow network, a village stays on the map while the next ones are being sent"
    with test_tabs {
  play(() => {
    party = gathered()
    tab = party.open_tab(0)
    for square in ["A1", "B1"] { click_slowly(tab, square) }
    expect consistently(3s, () => tab.count(css(".village")) == 8)
    click_slowly(tab, "A1")
    expect consistently(5s, () => tab.count(css(".village")) == 7)
    expect party.details().county == test_county().with_village(at(1, 0), :berries)
  })
}

test "a village that couldn't be saved comes off the map again" with test_tabs {
  play(() => {
    party = gathered()
    tab = party.open_tab(0)
    tab.set_network(:offline)
    tab.click("A1")
    expect tab.count(css(".village")) == 7
    wait(1m)
    expect tab.count(css(".village")) == 6 and party.details().county == test_county()
  })
}

// ## Random presses

type MapStep = scatter | clear | resize | dot | undo | pause
type MapSteps = List<MapStep> where it.size <= 5

test "Undo brings back the map as the host last made it or let it stand" (steps: MapSteps)
    with test_tabs {
  set_time_limit(120s)
  play(() => {
    party = gathered()
    tab = party.open_tab(0)
    var kept = test_county()
    for step in steps {
      match step {
        :scatter => tab.click("Scatter again")
        :clear => tab.click("Clear the map")
        :resize =>
          tab.click(if party.details().county.size is :small { "21 × 21" } else { "15 × 15" })
        :dot => tab.click("A1")
        :pause => wait(1m)
        :undo => if tab.is_visible("Undo") { tab.click("Undo") }
      }

      if step is :dot | :undo | :pause { kept = party.details().county }
    }

    tab.click("Scatter again")
    tab.click("Undo")
    expect party.details().county == kept
  })
}

type Lag = prompt | late_request | late_reply
type SlowSteps = List<(MapStep, Lag)> where it.size <= 12

// What doesn't depend on a scattering's luck. It never puts a village on the middle square.
fn outline(county: County) -> (CountySize, Int, Food?) {
  middle = county.size.side / 2
  (county.size, county.villages.size, county.villages.get(at(middle, middle)))
}

test "whatever the host presses, the map ends as it would on a fast network" (steps: SlowSteps)
    with test_tabs {
  set_time_limit(120s)
  play(() => {
    fast = gathered()
    slow = gather([fast.guest()], title: "Slow")
    (fast_tab, slow_tab) = (fast.open_tab(0), slow.open_tab(0))
    for (step, lag) in steps {
      is_small = fast.details().county.size is :small
      target: Str = match step {
        :scatter => "Scatter again"
        :clear => "Clear the map"
        :resize => if is_small { "21 × 21" } else { "15 × 15" }
        :dot => if is_small { "H8" } else { "K11" }
        :undo if fast_tab.is_visible("Undo") => "Undo"
        :undo | :pause => {
          wait(3s)
          continue
        }
      }

      match lag {
        :prompt => {}
        :late_request => slow_tab.set_network(:late_request(2s), optional: true)
        :late_reply => slow_tab.set_network(:late_reply(2s), optional: true)
      }

      for tab in [fast_tab, slow_tab] { tab.click(target) }
      expect slow_tab.count(css(".village")) == fast_tab.count(css(".village"))
    }

    wait(1m)
    expect outline(slow.details().county) == outline(fast.details().county)
  })
}
