import tasks
import test_tabs { css }
import server/saved_state
import server/scenarios
import ../share/county { Food }
import ./account { all_joined, joined }
import ./helpers/counties { test_county }
import ./helpers/parties { gather, started }
import ./main { play }
import ./picnic { Picnic }
import ./privacy { Request }
import ./results

test "the first screen lists a player's own picnics, starting with those that wait for them"
    with scenarios, test_tabs {
  play(() => {
    party = started()
    tab = party.host().open_tab("/")
    tab.type("Name of the picnic", "High tea")
    tab.click("Host a picnic")
    tab.visit("/")
    expect tab.texts(css(".picnic h2")) == ["Sunday lunch", "High tea"]
    expect tab.texts(css(".picnic .status")) == ["Your turn to set a dish", "Gathering guests"]
    expect party.guest().open_tab("/").texts(css(".picnic .status")) == ["Ann is setting a dish"]
    expect joined("Cy").open_tab("/").has_text(css("main"), "The county is hungry.")
  })
}

test "a match that hasn't started has no game's number on its card" with scenarios, test_tabs {
  play(() => {
    tab = gather(all_joined(["Ann", "Bo"]), is_match: true).guest().open_tab("/")
    expect tab.texts(css(".picnic :is(h2, .game-title, .status)"))
      == ["Sunday lunch", "Match", "Gathering guests"]
  })
}

// ## A player who has finished many picnics

// Ann and Bo have finished this many, in a county with a village on every square. Each takes
// about 50 KB, so a request couldn't hold more than a few thousand. The moves are left out, since
// no list replays a finished game.
fn with_history(count: Int) -> State {
  squares = county.CountySize.large.area().squares()
  finished = Picnic {
    title: "Feast",
    host_id: "ann",
    invitation: "",
    county: County { size: :large, villages: Map.of(squares, square => (square, Food.pie)) },
    players: [:person("ann"), :person("bo")],
    stage: :finished([1, 0]),
    changed_at: Moment.epoch(),
  }

  var db = state.empty_state(), tx = saved_state.fake_tx("ann", Moment.epoch())
  for number in 0..count {
    _ = db.add_picnic(edit tx, Picnic { ..finished, invitation: "{number}" })
  }

  db
}

// A hundredth of a request's memory, to go with a tenth as many picnics.
const small_request = tasks.Limits { memory: (256 << 20) / 100 }

test "a player who has finished many picnics can still open their first screen" {
  db = with_history(300)
  expect tasks.isolated(limits: small_request, () => mine(backend.fake_user("ann"), db).size) == 3
}

type AnyCall = first_screen | results | host | host_too_soon | about_one(Request)

test "no call needs the memory to hold a player's finished picnics" (call: AnyCall) {
  // A limited task can only edit a State of its own. So this has room for the history, but not for
  // a second copy of it.
  tasks.isolated(limits: tasks.Limits { memory: 300 * 75_000 }, () => {
    var db = with_history(300), tx = saved_state.fake_tx("ann", Moment.epoch() + 25h)
    ann = backend.fake_user("ann")
    match call {
      :first_screen => _ = mine(ann, db)
      :results => expect results.mine(ann, db).outings.size == 300
      :host => _ = hosting.create(edit db, edit tx, test_county(), "Another")
      :host_too_soon => {
        var sooner = saved_state.fake_tx("ann", Moment.epoch() + 1h)
        expect hosting.create(edit db, edit sooner, test_county(), "Another") fails _
      }
      :about_one(request) => {
        (id, _) = db.invited_to("0")
        privacy.send(edit db, edit tx, ann, id, request) catch _ {}
      }
    }
  })
}
