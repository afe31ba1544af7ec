// Scenes run the real main on a simulated network, disk and clock.
import test_tabs { css, open_tab }
import server/scenarios
import ./account { joined }

// Starts the server, with an admin and a simulated mail relay, and runs a scene.
pub fn play(scene: fn()) {
  settings: [Str] = [
    "ADMIN_EMAIL=admin@example.com",
    "ADMIN_PASSWORD=a-password",
    "SMTP={scenarios.mail_relay_address("smtp")}",
    "MAIL_FROM=app@example.com",
    "SITE_URL=https://app.example",
  ]

  scenarios.run(main, settings: settings, scene)
}

test "a visitor and a player can both step through the example game" with scenarios, test_tabs {
  play(() => {
    tab = if each(true, false) { open_tab("/") } else { joined("Ann").open_tab("/rules") }

    expect tab.has_text(css(".rules"), "a match, which has a game for each seat")

    // Three dishes are added, and then all of them are doubled.
    for dish_count in [21, 42, 45, 90, 0, 3, 6] {
      expect tab.count(css(".dish")) == dish_count
      tab.click(css(".demo button"))
    }
  })
}
