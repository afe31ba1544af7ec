import tasks
import test_tabs { css, open_tab }
import server/scenarios { kill, start, wait }
import ../share/game { at }
import ./account { join_by_form, joined }
import ./hosting
import ./picnic { Stage }
import ./main { play }
import ./picnics { gathered }
import ./turns { started }

with scenarios

test "accepting an invitation twice takes one seat" {
  play(() => {
    party = gathered()
    expect party.bo.send(Server.guests.accept(party.details().invitation)) == party.id
    expect party.details().guests.map(guest => guest.name) == ["Ann", "Bo"]
  })
}

test "six people race for four seats, and exactly four get one" {
  play(() => {
    party = gathered()
    code = party.details().invitation
    friends = ["Cy", "Di", "Ed", "Flo", "Gus", "Hal"].map(name => joined(name))
    simulate(only: [], () => {
      replies = tasks.map_index(friends.size, i => friends[i].post_call(Server.guests.accept(code)))
      expect replies.count(reply => reply.status() == 200) == 4
      expect replies.count(reply => reply.contains("Every seat at this picnic is taken.")) == 2
    })
  })
}

test "a start that races an arrival and a departure has just the players who were told so" {
  play(() => {
    (party, cy) = (gathered(), joined("Cy"))
    code = party.details().invitation
    simulate(only: [], () => {
      statuses = tasks.map_index(3, i => match i {
        0 => party.ann.post_call(Server.hosting.start(party.id)).status()
        1 => party.bo.post_call(Server.guests.leave(party.id)).status()
        else => cy.post_call(Server.guests.accept(code)).status()
      })

      expect statuses.all(status => status < 500) and statuses[1] == 200
      (has_started, is_cy_in, now) = (statuses[0] == 200, statuses[2] == 200, party.details())
      names = now.guests.map(guest => guest.name)
      expect now.stage == if has_started { Stage.playing } else { Stage.gathering }
      expect match (has_started, is_cy_in) {
        (true, true) => names == ["Ann", "Cy"] or names == ["Ann", "Bo's stand-in", "Cy"]
        (true, false) => names == ["Ann", "Bo's stand-in"]
        (false, true) => names == ["Ann", "Cy"]
        (false, false) => false
      }
    })
  })
}

test "a guest who is removed can't come back by the old invitation" {
  play(() => {
    party = gathered()
    before = party.details()
    party.ann.send(Server.guests.remove(party.id, Seen.of(before.guests[1])))
    expect party.bo.send(Server.picnics.one(party.id)) fails e and e.kind is :not_found
    expect party.bo.send(Server.guests.accept(before.invitation)) fails e
      and e.message.contains("no longer works")
  })
}

test "a host whose screen is behind doesn't remove whoever has that seat now" {
  play(() => {
    party = gathered()
    bo_as_seen = Seen.of(party.details().guests[1])
    party.ann.send(Server.guests.add_computer(party.id))
    party.bo.send(Server.guests.leave(party.id))
    expect party.ann.send(Server.guests.remove(party.id, bo_as_seen)) fails e
      and e.code == "changed_elsewhere"
    expect party.details().guests.map(guest => guest.name) == ["Ann", "Aunt Mabel"]
  })
}

test "the host keeps their seat, and can't add a seventh player" {
  play(() => {
    party = gathered()
    expect party.ann.send(Server.guests.leave(party.id)) fails e and e.message == host_stays
    expect party.ann.send(
      Server.guests.remove(party.id, Seen.of(party.details().guests[0]))
    ) fails e and e.message == host_stays
    for _ in 0..4 { party.ann.send(Server.guests.add_computer(party.id)) }
    expect party.ann.send(Server.guests.add_computer(party.id)) fails e and e.message == no_seats
  })
}

test "the computer plays for a guest who left, even after a restart, and never for anyone else" {
  play(() => {
    party = started()
    party.bo.send(Server.guests.leave(party.id))
    expect party.details().guests[1].name == "Bo's stand-in"
    expect party.bo.send(Server.picnics.mine()).is_empty()

    party.ann.send(Server.turns.make_move(party.id, 0, :place(at(6, 6), :pie)))
    kill()
    start([])
    wait(1h)

    // It has set a dish, unfolded and led the second round, and is waiting for Ann.
    expect party.details().moves.size == 4
  })
}

// ## Through the page

test "a newcomer follows a copied invitation, makes an account, sits down and leaves"
    with test_tabs {
  play(() => {
    party = gathered()
    ann = party.ann.open_tab("/picnics/{party.id}")
    ann.click("Add a computer guest")
    ann.click("Copy invitation")
    path: Text = "/invitations/{party.details().invitation}"
    expect ann.copied() is some(link) and link.starts_with("http") and link.ends_with(path)

    cy = open_tab(path)
    join_by_form(cy, "Cy")
    cy.click("Take a seat")
    expect cy.texts(css(".name")) == ["Ann", "Bo", "Aunt Mabel (computer)", "Cy (you)"]
    cy.click("Leave")
    cy.click("Give up my seat")
    expect cy.address() == "/"

    wait(2s)
    ann.click("Remove Bo")
    ann.click("Remove")
    expect ann.texts(css(".name")) == ["Ann (you)", "Aunt Mabel (computer)"]
  })
}

test "an invitation that's opened too late says so" with test_tabs {
  play(() => {
    tab = joined("Cy").open_tab("/invitations/{started().details().invitation}")
    expect tab.is_visible("This picnic has already started.") and not tab.is_visible("Take a seat")
  })
}
