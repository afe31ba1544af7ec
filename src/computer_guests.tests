import test_tabs { BrowserTab, css }
import server/scenarios { wait }
import ../share/game { at }
import ./account { joined }
import ./helpers/parties { gather, started }
import ./main { play }
import ./turns

with scenarios

test "a computer guest moves a second and a half after its turn comes" {
  play(() => {
    party = started()
    party.guest().send(Server.guests.leave(party.id))
    wait(1m)
    party.host().send(Server.turns.make_move(party.id, 0, :place(at(6, 6), :pie)))
    wait(1200ms)
    expect party.details().moves.size == 1
    wait(600ms)
    expect party.details().moves.size == 2
  })
}

// The blanket's first column and row, and its width and height, as they're drawn in a small county.
fn drawn_blanket(tab: BrowserTab) -> List<Int> {
  (meadow, cloth) = (tab.bounding_box(css(".meadow")), tab.bounding_box(css(".cloth")))
  [cloth.x - meadow.x, cloth.y - meadow.y, cloth.width, cloth.height].map(length => {
    (length / meadow.width * 15.0).round().to_int() else panic("the map has no width")
  })
}

test "computer guests come in their order, and the blanket grows with the seats" with test_tabs {
  set_time_limit(120s)
  play(() => {
    tab = gather([joined("Ann")]).open_tab(0)
    expect drawn_blanket(tab) == [6, 6, 3, 2]  // That's G7 to I8.

    var names: List<Text> = ["Ann (you)"]
    for (name, width, height) in [
      ("Aunt Mabel", 3, 2),
      ("The Vicar", 3, 3),
      ("Farmer Giles", 3, 3),
      ("Miss Pym", 4, 3),
      ("Major Crumb", 4, 3),
    ] {
      tab.click("Add a computer guest")
      names.push("{name} (computer)")
      expect tab.texts(css(".name")) == names and drawn_blanket(tab) == [6, 6, width, height]
    }

    tab.click("Remove The Vicar")
    vicar = names.remove(2)
    expect tab.count(css("dialog")) == 0 and tab.texts(css(".name")) == names
    tab.click("Add a computer guest")
    expect tab.texts(css(".name")) == names + [vicar]
  })
}
