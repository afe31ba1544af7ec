import tasks
import test_tabs { css, open_tab }
import server/scenarios { wait }
import ./account { all_joined, join_by_form, joined }
import ./helpers/parties { gather, gathered, started }
import ./main { play }

with scenarios

test "accepting an invitation twice takes one seat" {
  play(() => {
    party = gathered()
    expect party.guest().send(Server.guests.accept(party.details().invitation)) == party.id
    expect party.details().guests.map(guest => guest.name) == ["Ann", "Bo"]
  })
}

test "six people race for four seats, and exactly four get one" {
  play(() => {
    party = gathered()
    code = party.details().invitation
    friends = ["Cy", "Di", "Ed", "Flo", "Gus", "Hal"].map(name => joined(name))
    simulate(only: [], () => {
      replies = tasks.map_index(friends.size, i => friends[i].post_call(Server.guests.accept(code)))
      expect replies.count(reply => reply.status() == 200) == 4
      expect replies.count(reply => reply.contains("Every seat at this picnic is taken.")) == 2
    })
  })
}

test "someone who accepts as the link is changed has a seat exactly if they were told so" {
  play(() => {
    (party, cy) = (gathered(), joined("Cy"))
    code = party.details().invitation
    simulate(only: [], () => {
      statuses = tasks.map_index(2, i => if i == 0 {
        party.host().post_call(Server.guests.new_link(party.id)).status()
      } else {
        cy.post_call(Server.guests.accept(code)).status()
      })

      now = party.details()
      expect now.invitation != code
      expect (statuses, now.guests.size) is ([200, 200], 3) | ([200, 404], 2)
    })
  })
}

// ## Through the page

test "a newcomer follows a copied invitation, makes an account, sits down and leaves"
    with test_tabs {
  play(() => {
    party = gathered()
    ann = party.open_tab(0)
    ann.click("Add a computer guest")
    ann.click("Copy invitation")
    path: Text = "/invitations/{party.details().invitation}"
    expect ann.copied() is some(link) and link.starts_with("http") and link.ends_with(path)

    cy = open_tab(path)
    join_by_form(cy, "Cy")
    cy.click("Take a seat")
    expect cy.texts(css(".name")) == ["Ann", "Bo", "Aunt Mabel (computer)", "Cy (you)"]
    cy.click("Leave")
    cy.click("Give up my seat")
    expect cy.address() == "/"

    wait(2s)
    ann.click("Remove Bo")
    ann.click("Remove")
    expect ann.texts(css(".name")) == ["Ann (you)", "Aunt Mabel (computer)"]
  })
}

test "the host stops a link that has got out, and everyone keeps their seat" with test_tabs {
  play(() => {
    (party, di) = (gather(all_joined(["Ann", "Bo", "Cy"])), joined("Di"))
    old_code = party.details().invitation
    party.guest().send(Server.guests.leave(party.id))
    bo_tab = party.guest().open_tab("/invitations/{old_code}")
    (ann_tab, cy_tab) = (party.open_tab(0), party.open_tab(2))
    ann_tab.click("New link")

    wait(2s)
    expect bo_tab.has_text(css("h1"), "This invitation no longer works.")
    expect party.guest().send(Server.guests.accept(old_code)) fails e and e.kind is :not_found
    new_code = party.details().invitation
    expect cy_tab.value("Invitation link").ends_with("/invitations/{new_code}")
    expect not cy_tab.is_visible("New link")
    _ = di.send(Server.guests.accept(new_code))
    expect party.details().guests.map(guest => guest.name) == ["Ann", "Cy", "Di"]

    // The button stays when the seats are full, and goes at the start.
    for _ in 0..3 { party.host().send(Server.guests.add_computer(party.id)) }
    wait(2s)
    ann_tab.click("New link")
    expect party.details().invitation != new_code and party.details().guests.size == 6
    ann_tab.click("Start the picnic")
    expect not ann_tab.is_visible("New link")
  })
}

test "an invitation that's opened too late says so" with test_tabs {
  play(() => {
    tab = joined("Cy").open_tab("/invitations/{started().details().invitation}")
    expect tab.is_visible("This picnic has already started.") and not tab.is_visible("Take a seat")
  })
}

test "an invitation tells a visitor to sign in, and doesn't show them the title" with test_tabs {
  play(() => {
    party = gather(all_joined(["Ann", "Bo"]), is_match: true)
    tab = open_tab("/invitations/{party.details().invitation}")
    expect tab.is_visible(
      "You've been invited to a picnic. Sign in or create an account to take your seat."
    )
    expect not tab.has_text(css("body"), "Sunday lunch")
    expect not tab.received_text().contains("Sunday lunch")
  })
}
