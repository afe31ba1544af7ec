import test_tabs { css }
import server/scenarios { wait }
import ../share/game { at }
import ./hosting
import ./main { play }
import ./matches
import ./picnic { Title }
import ./picnics { Party, test_county }
import ./turns { play_until, started, whole_game }
import ./guests

// Plays the test game again, with more villages that want cheese at x = 1. Bo's cheese lands there
// at y = 8 and y = 11 in the last unfolding, so those change the result and none of the turns.
fn play_another(first: Party, title: Title, cheese_rows: [Int]) {
  id = first.ann.send(Server.hosting.create(test_county(), title))
  party = Party { ..first, id }
  for y in cheese_rows {
    party.ann.send(Server.hosting.set_village(id, at(1, y), :cheese))
  }

  _ = party.bo.send(Server.guests.accept(party.details().invitation))
  party.ann.send(Server.hosting.start(id))
  play_until(party, whole_game.size)
  wait(1m)
}

test "the results add up a player's wins, ties and losses, and leave out what's unfinished"
    with scenarios, test_tabs {
  play(() => {
    party = started()
    expect party.bo.open_tab("/results").has_text(css("main"), "Finish a picnic")
    play_another(party, "Loss", [])
    play_another(party, "Second loss", [])
    play_another(party, "Win", [8, 11])
    play_another(party, "Tie", [8])

    bo = party.bo.open_tab("/results")
    expect bo.texts(css(".stats dd")) == ["4", "2", "11", "4"]
    expect bo.texts(css(".outings .row-link")) == ["Tie", "Win", "Second loss", "Loss"]
    expect bo.count(css(".outings .badge")) == 0
    expect bo.texts(css(".outings td:nth-child(3)")) == ["1 of 2", "1 of 2", "2 of 2", "2 of 2"]
    expect bo.texts(css(".outings td:nth-child(4)")) == ["3", "4", "2", "2"]
    expect bo.texts(css(".rivals tbody tr > *")) == ["Ann", "1", "1", "2"]

    // The first screen keeps the latest three, after those that are unfinished.
    bo.visit("/")
    expect bo.texts(css(".picnic .status"))
      == ["Ann is setting a dish", "Ann and Bo share the win", "Bo wins", "Ann wins"]
  })
}

test "a match is listed once, with its place and its total, and the best score is one game's"
    with scenarios, test_tabs {
  play(() => {
    played = matches.started_match(["Ann", "Bo", "Cy"])
    played.play_games([[2, 1, 0], [2, 1, 0], [0, 2, 1]])
    (seat, stats, place, rivals): (Int, List<Text>, Text, List<Text>) = each(
      (0, ["1", "1", "4", "2"], "1 of 3", ["Bo", "1", "0", "0", "Cy", "1", "0", "0"]),
      (1, ["1", "0", "4", "2"], "2 of 3", ["Ann", "0", "0", "1", "Cy", "1", "0", "0"]),
      (2, ["1", "0", "1", "1"], "3 of 3", ["Ann", "0", "0", "1", "Bo", "0", "0", "1"]),
    )
    tab = played.people[seat].open_tab("/results")
    expect tab.texts(css(".stats dd")) == stats
    expect tab.texts(css(".outings .row-link")) == ["Pie day"]
    expect tab.texts(css(".outings .badge")) == ["Match"]
    expect tab.texts(css(".outings td:nth-child(3)")) == [place]
    expect tab.texts(css(".outings td:nth-child(4)")) == [stats[2]]
    expect tab.texts(css(".rivals tbody tr > *")) == rivals
  })
}

test "players who are level in a match each have a win" with scenarios {
  play(() => {
    played = matches.started_match(["Ann", "Bo"])
    played.play_games([[1, 2], [2, 1]])
    for player in played.people {
      record = player.send(Server.results.mine())
      expect record.outings.map(it => (it.place, it.fed, it.best)) == [(1, 3, 2)]
      expect record.rivals.map(it => (it.ahead, it.level, it.behind)) == [(0, 1, 0)]
    }
  })
}
