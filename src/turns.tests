import tasks
import test_tabs { BoundingBox, BrowserTab, css, role }
import server/scenarios { becomes_true, kill, start, wait }
import ../share/county
import ../share/game { at }
import ./account { all_joined, joined }
import ./guests
import ./helpers/counties { pie_on_g7, test_county }
import ./helpers/parties { gather, gathered, started }
import ./helpers/screens { is_above_bar, open_on_phone, set_dish }
import ./hosting
import ./main { play }
import ./picnic { Title }
import ./picnics

with scenarios

test "each move that breaks a rule is refused, with the reason" {
  play(() => {
    party = gathered()
    (ann, bo) = (party.host(), party.guest())
    expect party.refusal_of(ann, :place(at(6, 6), :pie)) == "The picnic hasn't started yet."
    party.start()
    expect party.refusal_of(bo, :place(at(6, 6), :pie)) == "It isn't your turn to set a dish yet."
    expect party.refusal_of(ann, :place(at(1 << 40, -9), :pie))
      == "A dish has to go on the blanket."

    party.play_until(1)
    expect party.refusal_of(ann, :place(at(7, 6), :pie)).contains("already set your dish")
    expect party.refusal_of(bo, :place(at(6, 6), :pie)) == "There's already a dish on that square."
    expect party.refusal_of(bo, :unfold(:east)).contains("until everyone has set a dish")

    party.play_until(5)
    expect party.refusal_of(bo, :unfold(:north)) == "Only the player in last place may unfold."
    expect party.refusal_of(ann, :unfold(:east)).contains("cross the county line")
    expect party.refusal_of(joined("Mal"), :unfold(:north)).contains("you don't have a seat")

    party.play_until(12)
    expect party.refusal_of(ann, :place(at(0, 8), :pie)).contains("the game is over")
    expect party.details().stage == :finished([3, 2])
    expect ann.send(Server.hosting.call_off(party.id)) fails e
      and e.message.contains("its result stands")
  })
}

test "once play has begun, nobody can join, or change the county or the link" {
  play(() => {
    party = started()
    expect joined("Cy").send(Server.guests.accept(party.details().invitation)) fails e
      and e.message == "This picnic has already started."
    for call in [
      Server.hosting.lay_out(party.id, test_county()),
      Server.hosting.set_village(party.id, at(0, 0), :pie),
      Server.hosting.set_match(party.id, true),
      Server.hosting.start(party.id),
      Server.guests.new_link(party.id),
    ] {
      expect party.host().send(call) fails e and e.message == "This picnic has already started."
    }
  })
}

test "a move from an old screen isn't played in a later round" {
  play(() => {
    party = started()
    party.play_until(4)
    expect party.host().send(Server.turns.make_move(party.id, 0, :place(at(8, 7), :pie))) fails e
      and e.message.contains("The game has moved on")
  })
}

test "of several moves that are sent at once, just one is played" {
  play(() => {
    party = started()
    simulate(only: [], () => {
      replies = tasks.map_index(6, i => {
        sender = if i < 3 { party.host() } else { party.guest() }
        sender.post_call(Server.turns.make_move(party.id, 0, :place(at(6 + i % 3, 6), :pie)))
      })

      expect replies.count(reply => reply.status() == 200) == 1
    })

    expect party.details().moves.size == 1
  })
}

test "if the host calls it off as the last move is sent, just one of those happens" {
  play(() => {
    party = started()
    party.play_until(11)
    simulate(only: [], () => {
      replies = tasks.map_index(2, i => if i == 0 {
        party.host().post_call(Server.hosting.call_off(party.id))
      } else {
        party.guest().post_call(Server.turns.make_move(party.id, 11, :unfold(:south)))
      })

      stages = party.guest().send(Server.picnics.mine()).map(picnic => picnic.stage)
      if replies[1].status() == 200 {
        expect replies[0].contains("its result stands") and stages == [:finished([3, 2])]
      } else {
        expect replies[0].status() == 200
          and replies[1].contains("called off")
          and stages.is_empty()
      }
    })
  })
}

test "an unfolding is saved once, even if the server crashes or its disk fails" {
  play(() => {
    party = started()
    party.play_until(2)
    (bo, unfolding) = (
      party.guest().with_header("idempotency-key", "k1"),
      Server.turns.make_move(party.id, 2, :unfold(:east)),
    )
    _ = simulate(() => bo.post_call(unfolding))
    bo.send(unfolding)
    kill()
    start([])
    party.play_until(12)
    expect party.details().stage == :finished([3, 2])
  })
}

// ## Through the page

// The column and row that the browser really draws a piece on.
fn drawn_at(tab: BrowserTab, piece: Str) -> (Int, Int) {
  (meadow, box) = (tab.bounding_box(css(".meadow")), tab.bounding_box(css(piece)))
  column = (box.x + box.width / 2.0 - meadow.x) / meadow.width * 15.0
  row = (box.y + box.height / 2.0 - meadow.y) / meadow.height * 15.0
  (column.floor().to_int_clamped(-1, 15), row.floor().to_int_clamped(-1, 15))
}

test "two friends play a round, and each is offered only their own move" with test_tabs {
  set_time_limit(120s)
  play(() => {
    (ann, bo) = gathered().open_tabs()
    ann.click("Start the picnic")
    set_dish(ann, "pie", "G7")
    expect ann.is_visible("Bo is setting a dish") and ann.count(css(".turn .primary")) == 0
    set_dish(bo, "cheese", "H8")

    wait(2s)
    expect ann.is_visible("Bo is choosing an edge") and ann.count(css(".turn .primary")) == 0
    expect bo.texts(css(".choices b")).map(it => it.lower_ascii())
      == ["north", "south", "west", "east"]
    expect bo.texts(css(".choices small"))
      == ["Ann +1", "Nobody scores", "Nobody scores", "Ann +1, Bo +1"]
    expect drawn_at(bo, ".flap.east").0 == 10 and drawn_at(bo, ".flap.west").0 == 4
    bo.click("Try east")
    expect drawn_at(bo, ".would-score.seat-0") == (11, 6)
    bo.click("Unfold east")

    wait(2s)
    expect ann.texts(css(".score")) == ["1", "1"] and ann.is_visible("Round 2")
    expect ann.count(css(".dish")) == 4 and ann.count(css(".village")) == 4
    expect drawn_at(ann, ".dish.seat-0.food-pie:not(.feeding)") == (6, 6)
    expect drawn_at(ann, ".dish.seat-0.food-pie.feeding") == (11, 6)
    expect drawn_at(ann, ".dish.seat-1.food-cheese.feeding") == (10, 7)
    expect drawn_at(ann, ".village.food-salad") == (7, 4)
    expect ann.attribute(css(".food-cheese.feeding"), "aria-label") is some(label)
      and label.starts_with("K8: Bo's cheese fed")
  })
}

test "a copy that would score doesn't look like a village that's already fed" with test_tabs {
  play(() => {
    party = started()
    party.play_until(5)
    ann = party.open_tab(0)
    ann.click("Try north")

    // Ann's pies would feed G6 and L6, and three other villages have been fed.
    expect ann.count(css(".would-score")) == 2 and ann.count(css(".would-score.seat-0")) == 2
    expect ann.count(css(".feeding")) == 3
    ann.click("Unfold north")
    expect ann.count(css(".would-score")) == 0 and ann.count(css(".feeding")) == 5
  })
}

test "picking a square shows the villages that its copies could feed" with test_tabs {
  play(() => {
    (ann, _) = started().open_tabs()
    expect ann.is_disabled("Pick a square")
    ann.click("G7")
    expect ann.texts(css(".choices small"))
      == ["0 in reach", "0 in reach", "3 in reach", "0 in reach"]

    // The blanket can reach five copies of itself across the county, and seven down it.
    expect ann.count(css(".landing")) == 35
    ann.click("I7")
    expect drawn_at(ann, ".in-reach") == (9, 6) and drawn_at(ann, ".planned") == (8, 6)
  })
}

test "a square that's picked while waiting is dropped if someone else takes it" with test_tabs {
  play(() => {
    party = started()
    (_, bo) = party.open_tabs()
    bo.click("G7")
    party.play_until(1)
    expect becomes_true(2s, () => bo.is_visible("Your turn to set a dish"))
    expect bo.is_disabled("Pick a square") and bo.count(css(".square")) == 5
  })
}

test "the arrow keys skip a square that's taken, and stop at the blanket's edge" with test_tabs {
  play(() => {
    party = started()
    party.send_move(party.host(), :place(at(7, 6), :pie))
    bo = party.open_tab(1)
    bo.click("G7")
    for (arrow, square) in [("right", "I7"), ("down", "I8"), ("down", "I8")] {
      bo.press(arrow)
      bo.press("enter")
      expect bo.texts(css(".turn .primary")) == ["Set berries on {square}"]
    }
  })
}

// Clicks at this point of the window, which has to be on the map. It fails if anything else is
// there.
fn click_map_at(tab: BrowserTab, x: F64, y: F64) {
  meadow = tab.bounding_box(css(".meadow"))
  tab.point_at(css(".meadow"), x - meadow.x, y - meadow.y)
  tab.pointer_down()
  tab.pointer_up()
}

// Rests the mouse on a piece until its tip shows, and returns where that is.
fn show_tip(tab: BrowserTab, piece: Str) -> BoundingBox {
  tab.hover(css(piece))
  wait(1s)
  expect tab.texts(role(:tooltip)) == [tab.attribute(css(piece), "data-tip") else ""]
  tab.bounding_box(role(:tooltip))
}

test "one click picks the square that's under a dish's tip" with test_tabs {
  play(() => {
    party = gather(all_joined(["Ann", "Bo"]), county: pie_on_g7()).started()
    party.send_move(party.host(), :place(at(6, 6), :pie))
    bo = party.open_tab(1)
    bo.resize(1280, 800)
    g8 = bo.bounding_box("G8")
    expect show_tip(bo, ".dish").overlaps(g8)
    click_map_at(bo, g8.x + g8.width / 2.0, g8.y + g8.height / 2.0)
    expect bo.is_visible("Set berries on G8")
  })
}

test "whichever tip is showing, the pointer reaches the map through all of it" with test_tabs {
  set_time_limit(120s)
  play(() => {
    party = started()
    party.play_until(each(2, 4))  // It's time to unfold, or to set a dish.
    tab = party.open_tab(0)
    (width, height) = each((1280, 800), (700, 1400))
    tab.resize(width, height)
    wait(2s)

    (screen, meadow) = (tab.bounding_box(css("main")), tab.bounding_box(css(".meadow")))
    var tips_over_map = 0
    for owner in tab.bounding_boxes(css("main [data-tip]")) {
      for along in [0.05, 0.5, 0.95] {
        (x, y) = (owner.x + owner.width / 2.0, owner.y + owner.height / 2.0)
        tab.point_at(css("h1"), 1.0, 1.0)
        tab.point_at(css("main"), x - screen.x, y - screen.y)
        wait(1s)

        // A flap that's drawn over a village hides its tip.
        if tab.count(role(:tooltip)) == 0 { continue }
        tip = tab.bounding_box(role(:tooltip))
        spot = BoundingBox {
          x: tip.x + tip.width * along,
          y: tip.y + tip.height * along,
          width: 1.0,
          height: 1.0,
        }

        if not spot.overlaps(meadow) { continue }
        tab.point_at(css(".meadow"), spot.x - meadow.x, spot.y - meadow.y)
        tips_over_map += 1
      }
    }

    expect tips_over_map > 3 * tab.count(css(".dish"))
  })
}

test "a dish is set once, whatever the network does" with test_tabs {
  play(() => {
    party = started()
    ann = party.open_tab(0)
    ann.set_network(each(:lost_request(1), :lost_reply(1), :repeat(5s)))
    set_dish(ann, "pie", "G7")
    wait(45s)
    expect party.details().moves.size == 1 and ann.is_visible("Bo is setting a dish")
    expect not ann.has_text(css("body"), "The game has moved on")
  })
}

test "the scoreboard marks last place during play, and then the winner" with test_tabs {
  play(() => {
    party = started()
    party.play_until(5)
    (_, bo) = party.open_tabs()
    expect bo.texts(css(".score")) == ["1", "2"] and bo.texts(css(".seat-0 ~ .badge")) == ["Last"]
    expect bo.texts(css(".choices small"))[3] == "No room"
    party.play_until(12)
    expect becomes_true(2s, () => bo.is_visible("Ann wins"))
    expect bo.texts(css(".score")) == ["3", "2"] and bo.is_visible("5 of 6")
    expect bo.texts(css(".seat-0 ~ .badge")) == ["Winner"] and bo.count(css(".seats .badge")) == 1
    expect bo.count(css(".match-table, .game-title, [role=tab]")) == 0
  })
}

test "a player can look back at any move, but can't play from there" with test_tabs {
  play(() => {
    party = started()
    party.play_until(6)
    ann = party.open_tab(0)
    expect ann.is_visible("Ann unfolded north. Ann +2.") and ann.count(css(".dish")) == 12
    ann.type("Look back", "4")
    expect ann.is_visible("Bo set berries on J7. Bo +1.") and ann.count(css(".dish")) == 5
    expect ann.texts(css(".score")) == ["1", "2"] and ann.count(css(".square")) == 0
    ann.click("Back to the present")
    expect ann.texts(css(".score")) == ["3", "2"] and ann.count(css(".square")) == 12
  })
}

test "a wrong dish's tip says what was wanted, and looking back reaches the bare blanket"
    with test_tabs {
  play(() => {
    party = started()
    party.play_until(6)
    ann = party.open_tab(0)
    wait(2s)  // The blanket is still opening.
    _ = show_tip(ann, ".dish[aria-label^='H5:']")
    expect ann.texts(role(:tooltip)) == ["H5: Bo's cheese, but Great Pickleham wanted salad"]

    ann.type("Look back", "0")
    expect ann.is_visible("The blanket was laid down.")
    expect ann.count(css(".village")) == 6 and ann.count(css(".dish")) == 0
  })
}

test "on a phone, long names fit, and a square can be tapped while zoomed in" with test_tabs {
  play(() => {
    party = gather(all_joined(["Ann", "Bo", "Bartholomew".repeat(5)])).started()
    party.send_move(party.host(), :place(at(7, 6), :salad))
    bo = open_on_phone("Bo", "/picnics/{party.id}", width: 360, height: 740)
    bo.click("Zoom in")
    wait(1s)
    bo.tap("H8")
    bo.click("Set berries on H8")
    expect bo.has_text(css(".turn h2"), "Bartholomew is setting a dish")
    expect not bo.overflows_horizontally(css("html"))
    bo.visit("/")
    expect not bo.overflows_horizontally(css("html"))
  })
}

test "at 390 by 800, the button that sets a dish is clear of the bottom bar" with test_tabs {
  set_time_limit(120s)
  play(() => {
    (title, is_match): (Title, Bool) = each(
      ("Lunch", false),
      ("Lunch", true),
      ("The Much Peckton Women's Institute Midsummer Picnic and Fete", true),
      (Title("W".repeat(60)), true),
    )
    large = county.scattered(:large, 1)
    party = gather([joined("Ann")], title: title, county: large, computers: 1, is_match: is_match)
    party.start()

    tab = open_on_phone("Ann", "/picnics/{party.id}")
    expect is_above_bar(tab, "Pick a square")
    tab.tap("M13")
    expect is_above_bar(tab, "Set berries on M13")
  })
}

test "a hidden tab's title says when it's your turn" with test_tabs {
  play(() => {
    party = started()
    bo = party.open_tab(1)
    bo.hide()
    expect bo.title() == "Sunday lunch"
    wait(1m)
    party.play_until(1)
    expect becomes_true(15s, () => bo.title() == "Your turn · Sunday lunch")
  })
}
