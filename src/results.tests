import random
import tasks
import test_tabs { BrowserTab, css }
import server/saved_state
import server/scenarios { TestClient, kill, start, wait }
import ../share/county { County, CountySize, Food }
import ../share/game { at }
import ./account { joined, namesake, signed_in }
import ./guests
import ./helpers/counties { pie_on_g7, test_county, whole_game }
import ./helpers/parties { Party, gather, started, started_match }
import ./helpers/screens { open_on_phone }
import ./hosting
import ./main { play }
import ./picnic { Picnic, Title }
import ./picnics
import ./talk

// Plays the test game again, with more villages that want cheese at x = 1. Bo's cheese lands there
// at y = 8 and y = 11 in the last unfolding, so those change the result and none of the turns.
fn play_another(first: Party, title: Title, cheese_rows: [Int]) {
  party = gather(first.people, title: title)
  for y in cheese_rows {
    party.host().send(Server.hosting.set_village(party.id, at(1, y), :cheese))
  }

  party.started().play_until(whole_game.size)
  wait(1m)
}

test "the results add up a player's wins, ties and losses, and leave out what's unfinished"
    with scenarios, test_tabs {
  play(() => {
    party = started()
    expect party.guest().open_tab("/results").has_text(css("main"), "Finish a picnic")
    play_another(party, "Loss", [])
    play_another(party, "Second loss", [])
    play_another(party, "Win", [8, 11])
    play_another(party, "Tie", [8])

    bo = party.guest().open_tab("/results")
    expect bo.texts(css(".stats dd")) == ["4", "2", "11", "4"]
    expect bo.texts(css(".outings .row-link")) == ["Tie", "Win", "Second loss", "Loss"]
    expect bo.count(css(".outings .badge")) == 0
    expect bo.texts(css(".outings td:nth-child(3)")) == ["1 of 2", "1 of 2", "2 of 2", "2 of 2"]
    expect bo.texts(css(".outings td:nth-child(4)")) == ["3", "4", "2", "2"]
    expect bo.texts(css(".rivals tbody tr > *")) == ["Ann", "1", "1", "2"]

    // The first screen keeps the latest three, after those that are unfinished.
    bo.visit("/")
    expect bo.texts(css(".picnic .status"))
      == ["Ann is setting a dish", "Ann and Bo share the win", "Bo wins", "Ann wins"]
  })
}

test "a match is listed once, with its place and its total, and the best score is one game's"
    with scenarios, test_tabs {
  play(() => {
    party = started_match(["Ann", "Bo", "Cy"])
    party.play_games([[2, 1, 0], [2, 1, 0], [0, 2, 1]])
    (seat, stats, place, rivals): (Int, List<Text>, Text, List<Text>) = each(
      (0, ["1", "1", "4", "2"], "1 of 3", ["Bo", "1", "0", "0", "Cy", "1", "0", "0"]),
      (1, ["1", "0", "4", "2"], "2 of 3", ["Ann", "0", "0", "1", "Cy", "1", "0", "0"]),
      (2, ["1", "0", "1", "1"], "3 of 3", ["Ann", "0", "0", "1", "Bo", "0", "0", "1"]),
    )
    tab = party.people[seat].open_tab("/results")
    expect tab.texts(css(".stats dd")) == stats
    expect tab.texts(css(".outings .row-link")) == ["Pie day"]
    expect tab.texts(css(".outings .badge")) == ["Match"]
    expect tab.texts(css(".outings td:nth-child(3)")) == [place]
    expect tab.texts(css(".outings td:nth-child(4)")) == [stats[2]]
    expect tab.texts(css(".rivals tbody tr > *")) == rivals
  })
}

test "players who are level in a match each have a win" with scenarios {
  play(() => {
    party = started_match(["Ann", "Bo"])
    party.play_games([[1, 2], [2, 1]])
    for player in party.people {
      record = player.send(Server.results.mine())
      expect record.outings.map(it => (it.place, it.fed, it.best)) == [(1, 3, 2)]
      expect record.rivals.map(it => (it.ahead, it.level, it.behind)) == [(0, 1, 0)]
    }
  })
}

// The host sets pie on G7, all these guests leave, and their stand-ins lose. Returns its id.
fn beat_stand_ins(host: TestClient, leavers: [TestClient]) -> Text {
  party = gather([host] + leavers, county: pie_on_g7()).started()
  party.send_move(host, :place(at(6, 6), :pie))
  for leaver in leavers { leaver.send(Server.guests.leave(party.id)) }
  party.play_games([[1] + leavers.map(_ => 0)])
  party.id
}

test "two stand-ins of one name have a line each, which they share with other picnics'"
    with scenarios, test_tabs {
  set_time_limit(120s)
  play(() => {
    (zed, bos) = (joined("Zed"), [joined("Bo"), namesake(each("Bo", "Bo "), "bo2")])
    first = beat_stand_ins(zed, bos)
    expect rivals_of(zed) == "Bo's stand-in (computer) 1 0 0 Bo's stand-in (computer) 1 0 0"
    _ = beat_stand_ins(zed, bos[1..])
    expect rivals_of(zed) == "Bo's stand-in (computer) 2 0 0 Bo's stand-in (computer) 1 0 0"
    zed.send(Server.results.remove(first))
    expect rivals_of(zed) == "Bo's stand-in (computer) 1 0 0"
  })
}

fn rivals_of(player: TestClient) -> Text { read_results(player.open_tab("/results"))[2] }

// ## Removing a picnic

fn against_mabel(ann: TestClient, title: Title, county: County, is_match: Bool = false) -> Party {
  gather([ann], title: title, county: county, computers: 1, is_match: is_match).started()
}

// Ann, and the ids of the three picnics that she has finished against Aunt Mabel.
data Week { ann: TestClient, trial: Text, monday: Text, tuesday: Text }

fn three_finished() -> Week {
  ann = joined("Ann")
  pies = Map.of(CountySize.small.area().squares(), square => (square, Food.pie))
  trial = against_mabel(ann, "Trial", County { size: :small, villages: pies })
  trial.play_games([[30, 30]])
  monday = against_mabel(ann, "Monday", pie_on_g7())
  monday.play_games([[1, 0]])
  tuesday = against_mabel(ann, "Tuesday", pie_on_g7())
  tuesday.send_move(ann, :place(at(6, 7), :salad))
  tuesday.play_games([[0, 1]])
  Week { ann, trial: trial.id, monday: monday.id, tuesday: tuesday.id }
}

fn titles_in_results(player: TestClient) -> List<Text> {
  player.send(Server.results.mine()).outings.map(line => line.title)
}

test "an unfinished picnic can't be removed, and carries on" with scenarios {
  play(() => {
    ann = three_finished().ann
    before = ann.send(Server.results.mine())
    gathering = gather([ann], title: "Gathering", county: pie_on_g7())
    in_play = against_mabel(ann, "In play", pie_on_g7())
    between_games = against_mabel(ann, "Between games", pie_on_g7(), is_match: true)
    between_games.play_out([1, 0])
    for unfinished in [gathering, in_play, between_games] {
      shown = unfinished.details()
      expect ann.send(Server.results.remove(shown.id)) fails e
        and e.message == "Finish this picnic first."
      expect unfinished.details() == shown
    }

    expect ann.send(Server.results.mine()) == before
    ann.send(Server.guests.add_computer(gathering.id))
    gathering.start()
    between_games.press_next()
    for unfinished in [gathering, in_play, between_games] { unfinished.play_out([0, 0]) }
    expect titles_in_results(ann)[..3] == ["Between games", "In play", "Gathering"]
  })
}

test "someone with no seat, even an admin, is refused as if the picnic didn't exist"
    with scenarios {
  play(() => {
    Week { ann, monday, .. } = three_finished()
    before = ann.send(Server.results.mine())
    for cy in [joined("Cy"), signed_in("admin")] {
      refused = cy.post_call(Server.results.remove(monday))
      missing = cy.post_call(Server.results.remove("none"))
      expect refused.status() == 404 and missing.status() == 404 and refused.body == missing.body
    }

    expect ann.send(Server.results.mine()) == before
  })
}

test "a picnic that one player removes is called off for them, and as it was for the other"
    with scenarios {
  play(() => {
    party = started()
    (remover, other) = each((party.host(), party.guest()), (party.guest(), party.host()))
    remover.send(Server.talk.say(party.id, "Good luck"))
    party.play_until(whole_game.size)
    wait(1h)
    before = all_shown_to(other, party.id)
    remover.send(Server.results.remove(party.id))
    expect all_shown_to(other, party.id) == before

    called_off = remover.send(Server.hosting.create(test_county(), "Called off"))
    remover.send(Server.hosting.call_off(called_off))
    expect all_shown_to(remover, party.id) == all_shown_to(remover, called_off)
    expect remover.send(Server.talk.say(party.id, "Hello")) fails e and e.kind is :not_found
    expect remover.send(Server.hosting.play_again(party.id)) fails e and e.kind is :not_found
    expect titles_in_results(remover).is_empty() and remover.send(Server.picnics.mine()).is_empty()
  })
}

fn all_shown_to(player: TestClient, id: Text) -> List<Text> {
  [
    player.post_call(Server.results.mine()).body,
    player.post_call(Server.picnics.mine()).body,
    player.post_call(Server.picnics.one(id)).body,
    player.post_call(Server.talk.recent(id)).body,
  ]
}

test "two players who each remove a picnic twice, all at once, both lose it for good"
    with scenarios {
  play(() => {
    party = started()
    party.play_until(whole_game.size)
    (players, call) = (copy party.people, Server.results.remove(party.id))
    simulate(only: [], () => {
      expect tasks.map_index(4, i => players[i % 2].post_call(call).status())
        == [200, 200, 200, 200]
    })

    kill()
    start([])
    for player in players { expect titles_in_results(player).is_empty() }
  })
}

test "a removal is saved whole or not at all, even if the server crashes or its disk fails"
    with scenarios {
  play(() => {
    party = started()
    party.play_until(whole_game.size)
    before = all_shown_to(party.guest(), party.id)
    reply = simulate(() => party.host().post_call(Server.results.remove(party.id)))
    record = party.host().send(Server.results.mine())
    expect record.outings.is_empty() or reply.end != :status(200)
    expect record.rivals.size == record.outings.size
    expect party.host().send(Server.picnics.mine()).size == record.outings.size
    expect all_shown_to(party.guest(), party.id) == before
  })
}

test "the rematch of a removed picnic carries on, and is listed once it has finished"
    with scenarios, test_tabs {
  play(() => {
    Week { ann, monday, .. } = three_finished()
    tab = ann.open_tab("/picnics/{monday}")
    tab.click("Play again")
    id = tab.address().strip_prefix("/picnics/") else panic("it's a picnic")
    rematch = Party { id, people: [ann] }
    before = rematch.details()
    ann.send(Server.results.remove(monday))
    expect rematch.details() == before

    tab.visit("/")
    expect tab.texts(css(".picnic h2")) == ["Monday", "Tuesday", "Trial"]
    expect tab.texts(css(".picnic .status"))[0] == "Gathering guests"
    expect tab.has_text(css(".picnic:first-child"), "Ann and Aunt Mabel")
    tab.close()

    rematch.start()
    rematch.play_out([0, 0])
    expect titles_in_results(ann) == ["Monday", "Tuesday", "Trial"]
    expect ann.send(Server.results.mine()).outings[0].id == before.id
  })
}

// ## Random removals, against a diary that each person keeps and crosses out

// How one picnic went for its writer. `margins` has how far they were ahead of each rival, in
// seat order.
data Entry { id: Text, fed: Int, margins: List<(Text, Int)> }

// A computer's saved name, and the name that it counts under.
const computers: List<(Text, Text)> = [("Mo", "Mo"), (" M\u{200b}o", "Mo"), ("Jo", "Jo")]

const diarists: List<Text> = ["Ann", "Bo", "Cy"]

test "whoever removes whatever, everyone's Results are what's left in their diary" (seed: Int) {
  var db = state.empty_state(), rng = random.new(seed)
  var ids: List<Text> = ["none"], diaries = List.filled(diarists.size, List<Entry>())
  for name in diarists { db.names.put(name, name) }

  for minute in 0..30 {
    now = Moment.epoch() + 1m * minute
    who = rng.below(diarists.size)
    var tx = saved_state.fake_tx(diarists[who], now)
    if rng.below(3) > 0 {
      id = rng.choice(ids) else panic("the list is never empty")
      remove(edit db, edit tx, id) catch _ {}
      diaries[who].retain(entry => entry.id != id)
    } else {
      others = diarists.filter(name => name != diarists[who])[..rng.below(3)]
      bots = List.filled_by(1 + rng.below(3), _ => rng.choice(computers) else never)
      people = [diarists[who]] + others
      players = people.map(name => Player.person(name)) + bots.map(it => Player.computer(it.0))
      names = people + bots.map(it => Text("{it.1} (computer)"))
      scores = List.filled_by(players.size, _ => rng.below(3))
      id = db.add_picnic(edit tx, Picnic {
        title: "Lunch",
        host_id: diarists[who],
        invitation: "{minute}",
        county: test_county(),
        players,
        stage: :finished(scores),
        changed_at: now,
      })

      ids.push(id)
      for seat, name in names {
        writer = diarists.find(name) else continue
        margins = List.filled_by(names.size, at => (copy names[at], scores[seat] - scores[at]))
        diaries[writer].insert(0, Entry {
          id,
          fed: scores[seat],
          margins: margins.filter(it => it.0 != name),
        })
      }
    }

    for writer, diary in diaries { expect_to_match(db, diarists[writer], diary) }
  }
}

fn expect_to_match(db: State, user_id: Str, diary: [Entry]) {
  user = backend.fake_user(user_id)
  record = mine(user, db)
  expect record.outings.map(line => (line.id, line.fed)) == diary.map(it => (it.id, it.fed))
  expect picnics.mine(user, db).map(it => it.id) == diary[..min(3, diary.size)].map(it => it.id)

  // A name's first line has each picnic's first rival of that name, and so on. So a picnic gives
  // a line one margin at most.
  var line_count = 0
  for name in Set.of(diary.flat_map(entry => entry.margins).map(it => it.0)) {
    by_picnic = diary.map(entry => entry.margins.filter(it => it.0 == name).map(it => it.1))
    lines = record.rivals.filter(it => it.name.replace("\u{200b}", "").trim() == name)
    expect lines.size == by_picnic.map(margins => margins.size).max()
    line_count += lines.size
    for position, rival in lines {
      against = by_picnic.filter_map(margins => margins.get(position))
      expect (rival.ahead, rival.level, rival.behind)
        == (against.count(it => it > 0), against.count(it => it == 0), against.count(it => it < 0))
    }
  }

  expect record.rivals.size == line_count
}

// ## Removing one through the page

// The totals, the picnics and the rivals.
fn read_results(tab: BrowserTab) -> List<Text> {
  [".stats dd", ".outings .row-link", ".rivals tbody tr > *"].map(
    it => tab.texts(css(it)).join(" ")
  )
}

const at_the_start: List<Text> = [
  "3 2 31 30",
  "Tuesday Monday Trial",
  "Aunt Mabel (computer) 1 1 1",
]

fn remove_on_page(tab: BrowserTab, title: Str) {
  tab.click("Remove {title}")
  tab.click("Remove it")
}

test "Remove asks first, and then the totals and the rivals leave that picnic out for good"
    with scenarios, test_tabs {
  play(() => {
    Week { ann, trial, .. } = three_finished()
    tab = ann.open_tab("/results")
    expect read_results(tab) == at_the_start
    tab.click("Remove Trial")
    expect tab.is_visible("Remove “Trial” from your results?")
    tab.click("Cancel")
    expect read_results(tab) == at_the_start and titles_in_results(ann).size == 3

    remove_on_page(tab, "Trial")
    without_trial: List<Text> = ["2 1 1 1", "Tuesday Monday", "Aunt Mabel (computer) 1 0 1"]
    expect read_results(tab) == without_trial

    kill()
    start([])
    tab.reload()
    expect read_results(tab) == without_trial
    tab.visit("/picnics/{trial}")
    expect tab.texts(css("h1"))
      == ["This picnic has been called off, or you don't have a seat at it."]
  })
}

test "a match is removed whole, and the first screen has the last three that remain"
    with scenarios, test_tabs {
  play(() => {
    ann = three_finished().ann
    against_mabel(ann, "Wednesday", pie_on_g7(), is_match: true).play_games([[1, 0], [0, 1]])
    (tab, home) = (ann.open_tab("/results"), ann.open_tab("/"))
    expect read_results(tab)[0] == "4 3 32 30"
    expect home.texts(css(".picnic h2")) == ["Wednesday", "Tuesday", "Monday"]

    remove_on_page(tab, "Wednesday")
    expect read_results(tab) == at_the_start
    wait(2s)
    expect home.texts(css(".picnic h2")) == ["Tuesday", "Monday", "Trial"]
  })
}

test "once they're all removed, there are no results, rivals or finished picnics"
    with scenarios, test_tabs {
  play(() => {
    tab = three_finished().ann.open_tab("/results")
    for title in ["Monday", "Trial", "Tuesday"] { remove_on_page(tab, title) }
    expect tab.is_visible("Finish a picnic, and it will be remembered here.")
    expect read_results(tab) == ["", "", ""] and not tab.is_visible("Rivals")
    tab.visit("/")
    expect tab.count(css(".picnic")) == 0
  })
}

test "removing a picnic from two tabs removes just that one, with no error"
    with scenarios, test_tabs {
  play(() => {
    ann = three_finished().ann
    tabs = [ann.open_tab("/results"), ann.open_tab("/results")]
    for tab in tabs { tab.click("Remove Tuesday") }

    for tab in tabs {
      tab.set_network(:late_request(2s))
      tab.click("Remove it")
    }

    wait(5s)
    for tab in tabs {
      expect read_results(tab) == ["2 2 31 30", "Monday Trial", "Aunt Mabel (computer) 1 1 0"]
      expect tab.screen() == ann.open_tab("/results").screen()
    }
  })
}

test "a question is withdrawn if another tab removes that picnic first" with scenarios, test_tabs {
  play(() => {
    ann = three_finished().ann
    (slow, quick) = (ann.open_tab("/results"), ann.open_tab("/results"))
    slow.click("Remove Tuesday")
    remove_on_page(quick, "Tuesday")
    wait(5s)
    expect read_results(slow) == ["2 2 31 30", "Monday Trial", "Aunt Mabel (computer) 1 1 0"]
    expect not slow.is_visible("Remove it")
    expect slow.has_text(css("body"), "This page changed before you could answer")
  })
}

test "the picnic that was asked about is the one removed, even if the lines have moved"
    with scenarios, test_tabs {
  play(() => {
    Week { ann, tuesday, .. } = three_finished()
    tab = ann.open_tab("/results")
    tab.click("Remove Monday")
    ann.send(Server.results.remove(tuesday))
    wait(5s)
    tab.click("Remove it")
    expect read_results(tab) == ["1 1 30 30", "Trial", "Aunt Mabel (computer) 0 1 0"]
  })
}

test "on a phone, a tap on Remove asks about that picnic, and doesn't open it"
    with scenarios, test_tabs {
  set_time_limit(120s)
  play(() => {
    title = Title("W".repeat(60))
    against_mabel(three_finished().ann, title, pie_on_g7(), is_match: true)
      .play_games([[1, 0], [0, 1]])
    tab = open_on_phone("Ann", "/results")
    button = tab.bounding_box("Remove {title}")
    expect button.x + button.width < 390.0 and button.height >= 24.0
    expect not tab.overflows_horizontally(css("html"))

    tab.tap("Remove {title}")
    expect tab.address() == "/results" and not tab.overflows_horizontally(css("dialog"))
    tab.tap("Remove it")
    expect read_results(tab) == at_the_start
  })
}

test "removing the only line on the last page goes back to the page before"
    with scenarios, test_tabs {
  set_time_limit(120s)
  play(() => {
    party = started()
    for number in 0..26 { play_another(party, "Picnic {number}", []) }
    tab = party.guest().open_tab("/results")
    tab.click("Next page")
    remove_on_page(tab, "Picnic 0")
    expect tab.count(css(".outings .row-link")) == 25 and tab.texts(css(".stats dd"))[0] == "25"
  })
}
