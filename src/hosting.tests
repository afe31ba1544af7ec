import test_tabs { css }
import server/scenarios { anonymous, becomes_true, wait }
import ../share/game { at }
import ./absences
import ./account { joined }
import ./helpers/counties { test_county }
import ./helpers/parties { gathered }
import ./helpers/screens { click_slowly }
import ./main { play }
import ./picnics

with scenarios

test "a guest, a stranger and a visitor are each refused what's for the host" {
  play(() => {
    (party, stranger) = (gathered(), joined("Mal"))
    for call in [
      Server.hosting.lay_out(party.id, test_county()),
      Server.hosting.set_village(party.id, at(0, 0), :pie),
      Server.hosting.set_match(party.id, true),
      Server.hosting.start(party.id),
      Server.hosting.call_off(party.id),
      Server.guests.add_computer(party.id),
      Server.guests.new_link(party.id),
      Server.absences.give_seat(party.id, 1),
      Server.guests.remove(party.id, calls.Seen.of(party.details().guests[1])),
    ] {
      expect party.guest().send(call) fails e and e.message == "Only the host can do that."
      expect stranger.send(call) fails e and e.kind is :not_found
      expect anonymous().send(call) fails e and e.kind is :signed_out
    }
  })
}

test "a picnic that's called off is gone for everyone" {
  play(() => {
    party = gathered()
    party.host().send(Server.hosting.call_off(party.id))
    expect party.guest().send(Server.picnics.mine()).is_empty()
    expect party.details() fails e and e.message.contains("called off")
  })
}

test "a picnic needs a second player and a village before it starts" {
  play(() => {
    party = gathered()
    alone = party.host().send(Server.hosting.create(test_county(), "Just me"))
    expect party.host().send(Server.hosting.start(alone)) fails e
      and e.message.contains("two players")
    party.host().send(Server.hosting.lay_out(party.id, County { size: :small, villages: Map() }))
    expect party.host().send(Server.hosting.start(party.id)) fails e
      and e.message.contains("nobody to feed")
  })
}

// ## Through the page

test "a title has up to 60 characters, however many bytes they take" with test_tabs {
  play(() => {
    tab = joined("Ann").open_tab("/")
    tab.type("Name of the picnic", "é".repeat(61))
    tab.click("Host a picnic")
    expect tab.is_visible("Name your picnic, in up to 60 characters.") and tab.address() == "/"
    tab.type("Name of the picnic", "é".repeat(60))
    tab.click("Host a picnic")
    expect tab.texts(css("h1")) == ["é".repeat(60)]
  })
}

test "the host chooses one game or a match, and a guest and the invitation show which"
    with test_tabs {
  play(() => {
    party = gathered()
    (ann, bo) = party.open_tabs()
    cy = joined("Cy").open_tab("/invitations/{party.details().invitation}")
    expect not party.details().is_match
    for choice in ["One game", "Match", "One game"] {
      if ann.attribute(css("button", text: choice), "aria-pressed") != "true" { ann.click(choice) }
      wait(2s)
      expect party.details().is_match == (choice == "Match")
      for tab in [ann, bo, cy] { expect tab.texts(css(".match-note b")) == ["{choice}."] }
    }

    expect bo.count(css(".segmented")) == 0
  })
}

test "on a slow network, a match that's chosen just before the start is still played"
    with test_tabs {
  play(() => {
    party = gathered()
    tab = party.open_tab(0)
    click_slowly(tab, "Match")
    tab.click("Start the picnic")
    wait(10s)
    expect party.details().is_match and party.details().stage is :playing
  })
}

test "a guest is told when the host calls the picnic off" with test_tabs {
  play(() => {
    (ann, bo) = gathered().open_tabs()
    ann.click("Call off")
    ann.click("Call it off")
    expect ann.address() == "/"
    expect becomes_true(5s, () => bo.has_text(css("h1"), "This picnic has been called off"))
  })
}
