import test_tabs { css }
import server/scenarios { becomes_true, stored_rows }
import ./account { joined, signed_in }
import ./guests
import ./helpers/counties { test_county }
import ./helpers/parties { gathered }
import ./hosting
import ./main { play }

with scenarios

test "players see what each other has said, in order" with test_tabs {
  play(() => {
    party = gathered()
    (ann, bo) = party.open_tabs()
    party.guest().send(Server.talk.say(party.id, "I brought cheese"))
    ann.type("Say something", " ")
    ann.click("Send")
    expect ann.is_visible("Say something, in up to 300 characters.")
    ann.type("Say something", "Mind the ants")
    ann.click("Send")
    expect becomes_true(
      2s,
      () => bo.texts(css(".lines p")) == ["Bo: I brought cheese", "Ann: Mind the ants"],
    )
    party.host().send(Server.hosting.call_off(party.id))
  })
}

test "a line has up to 300 characters, however many bytes they take" with test_tabs {
  play(() => {
    tab = gathered().open_tab(0)
    tab.type("Say something", "é".repeat(301))
    tab.click("Send")
    expect tab.is_visible("Say something, in up to 300 characters.")
    expect tab.count(css(".lines p")) == 0
    tab.type("Say something", "é".repeat(300))
    tab.click("Send")
    expect tab.texts(css(".lines p")) == ["Ann: {"é".repeat(300)}"]
  })
}

test "a picnic shows its own latest hundred lines" {
  play(() => {
    party = gathered()
    other = party.host().send(Server.hosting.create(test_county(), "Tea"))
    for number in 1..=101 {
      speaker = if number % 2 == 1 { party.host() } else { party.guest() }
      speaker.send(Server.talk.say(party.id, "{number}"))
    }

    party.host().send(Server.talk.say(other, "Elsewhere"))
    lines = party.guest().send(Server.talk.recent(party.id))
    expect lines.map(line => line.text) == List.filled_by(100, i => Text("{i + 2}"))
  })
}

test "a guest can't fill the server with lines that nobody will be shown" {
  play(() => {
    party = gathered()
    for number in 1..=120 { party.guest().send(Server.talk.say(party.id, "{number}")) }
    expect stored_rows("remarks").size == party.host().send(Server.talk.recent(party.id)).size
  })
}

test "a stranger, an admin and a guest who has left can neither listen nor speak" {
  play(() => {
    party = gathered()
    party.guest().send(Server.guests.leave(party.id))
    for outsider in [joined("Mal"), signed_in("admin"), party.guest()] {
      expect outsider.send(Server.talk.recent(party.id)) fails e and e.kind is :not_found
      expect outsider.send(Server.talk.say(party.id, "Boo")) fails e and e.kind is :not_found
    }
  })
}
