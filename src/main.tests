// Scenes run the real main on a simulated network, disk and clock.
import test_tabs { css, open_tab }
import server/scenarios { checkpoint, wait }
import ../share/grid { Edge }
import ./account { joined, mailed_code }
import ./helpers/screens { set_dish }

// Starts the server, with an admin and a simulated mail relay, and runs a scene.
pub fn play(scene: fn()) {
  settings: [Str] = [
    "ADMIN_EMAIL=admin@example.com",
    "ADMIN_PASSWORD=a-password",
    "SMTP={scenarios.mail_relay_address("smtp")}",
    "MAIL_FROM=app@example.com",
    "SITE_URL=https://app.example",
  ]

  scenarios.run(main, settings: settings, scene)
}

test "a visitor and a player can both step through the example game" with scenarios, test_tabs {
  play(() => {
    tab = if each(true, false) { open_tab("/") } else { joined("Ann").open_tab("/rules") }

    expect tab.has_text(css(".rules"), "a match, which has a game for each seat")

    // Three dishes are added, and then all of them are doubled.
    for dish_count in [21, 42, 45, 90, 0, 3, 6] {
      expect tab.count(css(".dish")) == dish_count
      tab.click(css(".demo button"))
    }
  })
}

test "a newcomer can follow README.md through their first game" with scenarios, test_tabs {
  set_time_limit(120s)
  play(() => {
    (tab, since) = (open_tab("/"), checkpoint())
    tab.click("Create an account")
    tab.type("Email", "ann@example.com")
    tab.type("Name", "Ann")
    tab.type("Password", "pie on a blanket")
    tab.click("Join")
    tab.type("Code", mailed_code("ann", since))
    tab.click("Join")

    tab.type("Name of the picnic", "Sunday lunch")
    for button in ["Host a picnic", "Add a computer guest", "Start the picnic"] {
      tab.click(button)
    }

    set_dish(tab, "pie", "G7")
    wait(10s)
    expect tab.is_visible("Round 2") and tab.count(css(".dish")) == 5

    // What follows depends on the map, which is drawn at random.
    while not tab.is_visible("Play again") {
      if tab.is_visible("Your turn to unfold") {
        edge = Edge.all.first_where(it => tab.is_visible("Try {it.name}")) else panic("one is open")
        tab.click("Try {edge.name}")
        tab.click("Unfold {edge.name}")
      } else {
        set_dish(tab, "pie", tab.attribute(css(".square:first-child"), "aria-label") else "")
      }

      wait(10s)
    }

    expect tab.attribute(css("input[type=range]"), "max") == "12"  // Four rounds of three moves.
    tab.click("Results")
    expect tab.texts(css(".outings .row-link")) == ["Sunday lunch"]
  })
}
