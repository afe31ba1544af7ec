import tasks
import test_tabs { BrowserTab, css, open_tab }
import server/saved_state
import server/scenarios { TestClient, kill, start, wait }
import ../share/game { at }
import ./account { all_joined, ann_and, join_by_form, joined, namesake, signed_in }
import ./helpers/counties { test_county }
import ./helpers/parties { gather, gathered, started }
import ./hosting
import ./main { play }
import ./people
import ./picnic { Stage }
import ./picnics
import ./results
import ./talk
import ./turns

with scenarios

test "accepting an invitation twice takes one seat" {
  play(() => {
    party = gathered()
    expect party.guest().send(Server.guests.accept(party.details().invitation)) == party.id
    expect party.details().guests.map(guest => guest.name) == ["Ann", "Bo"]
  })
}

test "six people race for four seats, and exactly four get one" {
  play(() => {
    party = gathered()
    code = party.details().invitation
    friends = ["Cy", "Di", "Ed", "Flo", "Gus", "Hal"].map(name => joined(name))
    simulate(only: [], () => {
      replies = tasks.map_index(friends.size, i => friends[i].post_call(Server.guests.accept(code)))
      expect replies.count(reply => reply.status() == 200) == 4
      expect replies.count(reply => reply.contains("Every seat at this picnic is taken.")) == 2
    })
  })
}

test "a start that races an arrival and a departure has just the players who were told so" {
  play(() => {
    (party, cy) = (gathered(), joined("Cy"))
    code = party.details().invitation
    simulate(only: [], () => {
      statuses = tasks.map_index(3, i => match i {
        0 => party.host().post_call(Server.hosting.start(party.id)).status()
        1 => party.guest().post_call(Server.guests.leave(party.id)).status()
        else => cy.post_call(Server.guests.accept(code)).status()
      })

      expect statuses.all(status => status < 500) and statuses[1] == 200
      (has_started, is_cy_in, now) = (statuses[0] == 200, statuses[2] == 200, party.details())
      names = now.guests.map(guest => guest.name)
      expect now.stage == if has_started { Stage.playing } else { Stage.gathering }
      expect match (has_started, is_cy_in) {
        (true, true) => names == ["Ann", "Cy"] or names == ["Ann", "Bo's stand-in", "Cy"]
        (true, false) => names == ["Ann", "Bo's stand-in"]
        (false, true) => names == ["Ann", "Cy"]
        (false, false) => false
      }
    })
  })
}

test "a guest who is removed can't come back by the old invitation" {
  play(() => {
    party = gathered()
    before = party.details()
    party.host().send(Server.guests.remove(party.id, Seen.of(before.guests[1])))
    expect party.guest().send(Server.picnics.one(party.id)) fails e and e.kind is :not_found
    expect party.guest().send(Server.guests.accept(before.invitation)) fails e
      and e.message.contains("no longer works")
  })
}

test "someone who accepts as the link is changed has a seat exactly if they were told so" {
  play(() => {
    (party, cy) = (gathered(), joined("Cy"))
    code = party.details().invitation
    simulate(only: [], () => {
      statuses = tasks.map_index(2, i => if i == 0 {
        party.host().post_call(Server.guests.new_link(party.id)).status()
      } else {
        cy.post_call(Server.guests.accept(code)).status()
      })

      now = party.details()
      expect now.invitation != code
      expect (statuses, now.guests.size) is ([200, 200], 3) | ([200, 404], 2)
    })
  })
}

test "a host whose screen is behind doesn't remove whoever has that seat now" {
  play(() => {
    party = gathered()
    bo_as_seen = Seen.of(party.details().guests[1])
    party.host().send(Server.guests.add_computer(party.id))
    party.guest().send(Server.guests.leave(party.id))
    expect party.host().send(Server.guests.remove(party.id, bo_as_seen)) fails e
      and e.code == "changed_elsewhere"
    expect party.details().guests.map(guest => guest.name) == ["Ann", "Aunt Mabel"]
  })
}

test "the host doesn't remove a namesake who moves up while they're being asked to confirm"
    with test_tabs {
  play(() => {
    (party, other_bo) = (gathered(), namesake("Bo", "bo2"))
    ann = party.open_tab(0)
    ann.click("Remove Bo")
    _ = other_bo.send(Server.guests.accept(party.details().invitation))
    party.guest().send(Server.guests.leave(party.id))
    wait(2s)
    ann.click("Remove")
    expect other_bo.send(Server.picnics.mine()).size == 1
  })
}

// Everything that someone is sent about a picnic, by its queries and on its screens.
fn sent_to(viewer: TestClient, id: Text, code: Text) -> Text {
  var sent = ""
  for reply in [
    viewer.post_call(Server.picnics.one(id)),
    viewer.post_call(Server.picnics.mine()),
    viewer.post_call(Server.guests.invitation(code)),
    viewer.post_call(Server.talk.recent(id)),
    viewer.post_call(Server.results.mine()),
  ] {
    sent.add(reply.body)
  }

  for path in ["/", "/picnics/{id}", "/invitations/{code}"] { sent.add(viewer.get(path).body) }
  sent
}

test "only the host is sent another person's account id, and only before the start" {
  play(() => {
    (party, cy) = (gathered(), joined("Cy"))
    party.host().send(Server.talk.say(party.id, "Hello"))
    people = signed_in("admin").send(Server.people.list())
    stage = each("gathering", "playing", "finished")
    if stage != "gathering" { party.start() }
    if stage == "finished" { party.play_until(12) }

    for (name, viewer) in [("Ann", party.host()), ("Bo", party.guest()), ("Cy", cy)] {
      sent = sent_to(viewer, party.id, party.details().invitation)
      known = people.filter(person => person.name != name and sent.contains(person.id))
      expected: List<Text> = if name == "Ann" and stage == "gathering" { ["Bo"] } else { [] }
      expect sent.contains("Sunday lunch") and known.map(person => person.name) == expected
    }
  })
}

test "the host removes just the one of two namesakes whom she was shown" with test_tabs {
  play(() => {
    party = gather(ann_and(["Bo", "Bo"]))
    (shown, seat_counts) = each(("Bo", [0, 1]), ("Bo (2)", [1, 0]))
    ann = party.open_tab(0)
    ann.click("Remove {shown}")
    ann.click("Remove")
    expect party.people[1..].map(bo => bo.send(Server.picnics.mine()).size) == seat_counts
  })
}

// Each of these comes if they're away, and goes if they're seated.
type Visits = List<Namesake> where it.size <= 6
type Namesake = first | second | third

test "a removal unseats the person who was shown, or nobody" (visits: Visits) {
  var db = state.empty_state(), host = saved_state.fake_tx("ann", Moment.epoch())
  id = hosting.create(edit db, edit host, test_county(), "Lunch")
  code = db.hosted("ann", id).invitation
  for visitor in Namesake.all { db.names.put(visitor.name, "Bo") }
  for visitor in [Namesake.first, Namesake.second] { come_or_go(edit db, id, code, visitor) }
  (seat, shown) = each((1, Player.person("first")), (2, Player.person("second")))
  seen = Seen.of(list(db, db.hosted("ann", id), "ann")[seat])

  for visitor in visits { come_or_go(edit db, id, code, visitor) }
  before = db.hosted("ann", id).players
  if before.get(seat) == shown {
    remove(edit db, edit host, id, seen)
    expect db.hosted("ann", id).players == before.filter(player => player != shown)
  } else {
    expect remove(edit db, edit host, id, seen) fails _
    expect db.hosted("ann", id).players == before
  }
}

fn come_or_go(edit db: State, id: Text, code: Text, visitor: Namesake) {
  var tx = saved_state.fake_tx(visitor.name, Moment.epoch())
  if db.hosted("ann", id).seat_of(visitor.name) is none {
    _ = accept(edit db, edit tx, code)
  } else {
    leave(edit db, edit tx, id)
  }
}

test "the host keeps their seat, and can't add a seventh player" {
  play(() => {
    party = gathered()
    expect party.host().send(Server.guests.leave(party.id)) fails e and e.message == host_stays
    expect party.host()
        .send(Server.guests.remove(party.id, Seen.of(party.details().guests[0]))) fails e
      and e.message == host_stays
    for _ in 0..4 { party.host().send(Server.guests.add_computer(party.id)) }
    expect party.host().send(Server.guests.add_computer(party.id)) fails e and e.message == no_seats
  })
}

test "the computer plays for a guest who left, even after a restart, and never for anyone else" {
  play(() => {
    party = started()
    party.guest().send(Server.guests.leave(party.id))
    expect party.details().guests[1].name == "Bo's stand-in"
    expect party.guest().send(Server.picnics.mine()).is_empty()

    party.host().send(Server.turns.make_move(party.id, 0, :place(at(6, 6), :pie)))
    kill()
    start([])
    wait(1h)

    // It has set a dish, unfolded and led the second round, and is waiting for Ann.
    expect party.details().moves.size == 4
  })
}

test "a computer guest moves a second and a half after its turn comes" {
  play(() => {
    party = started()
    party.guest().send(Server.guests.leave(party.id))
    wait(1m)
    party.host().send(Server.turns.make_move(party.id, 0, :place(at(6, 6), :pie)))
    wait(1200ms)
    expect party.details().moves.size == 1
    wait(600ms)
    expect party.details().moves.size == 2
  })
}

// ## A model of the guest list

type Friend = bo | cy

type Step =
  | accept(Friend)
  | use_first_link(Friend)
  | leave(Friend)
  | say(Friend)
  | add_computer
  | remove_second
  | new_link
  | start_play
  | crash

type Steps = List<Step> where it.size <= 16

data Model {
  seats: List<Text> = ["Ann", "Bo"],
  speakers: List<Text> = [],
  has_started: Bool = false,
  link_changes: Int = 0,
}

table Friend.shown(self) -> Text {
  :bo => "Bo"
  :cy => "Cy"
}

// Returns false if the step is refused.
fn Model.apply(edit self, step: Step) -> Bool {
  match step {
    :accept(friend) => return @seats.has(friend.shown()) or @sit(friend.shown())
    :use_first_link(friend) => return @link_changes == 0 and @apply(:accept(friend))
    :add_computer => return @sit("computer")
    :leave(friend) => {
      seat = @seats.find(friend.shown()) else return false
      if @has_started { @seats[seat] = "computer" } else { _ = @seats.remove(seat) }
    }
    :say(friend) => {
      if not @seats.has(friend.shown()) { return false }
      @speakers.push(friend.shown())
    }
    :remove_second | :start_play if @has_started or @seats.size < 2 => return false
    :remove_second => if @seats.remove(1) != "computer" { @link_changes += 1 }
    :new_link if @has_started => return false
    :new_link => @link_changes += 1
    :start_play => @has_started = true
    :crash => {}
  }

  true
}

fn Model.sit(edit self, name: Str) -> Bool {
  if @has_started or @seats.size == 6 { return false }
  @seats.push(name)
  true
}

test "who is seated, and who can see and speak, agree with the model" (steps: Steps) {
  set_time_limit(120s)
  play(() => {
    party = gathered()
    friends = [party.guest(), joined("Cy")]
    first_link = party.details().invitation
    var model = Model {}, old_links = List<Text>()
    for step in steps {
      before = party.details()
      reply = match step {
        :accept(friend) => friends[Int(friend)].post_call(Server.guests.accept(before.invitation))
        :use_first_link(friend) => friends[Int(friend)].post_call(Server.guests.accept(first_link))
        :leave(friend) => friends[Int(friend)].post_call(Server.guests.leave(party.id))
        :say(friend) => friends[Int(friend)].post_call(Server.talk.say(party.id, "Hello"))
        :add_computer => party.host().post_call(Server.guests.add_computer(party.id))
        :remove_second => {
          second = before.guests.get(1)
            else Guest { seat: 1, user_id: none, name: "Bo", is_host: false, is_computer: false }
          party.host().post_call(Server.guests.remove(party.id, Seen.of(second)))
        }
        :new_link => party.host().post_call(Server.guests.new_link(party.id))
        :start_play => party.host().post_call(Server.hosting.start(party.id))
        :crash => {
          kill()
          start([])
          party.host().post_call(Server.picnics.one(party.id))
        }
      }

      is_accepted = model.apply(step)
      expect if is_accepted { reply.status() == 200 } else { 400 <= reply.status() < 500 }
      now = party.details()
      expect now.guests.map(guest => if guest.is_computer { Text("computer") } else { guest.name })
        == model.seats
      expect (now.stage is :playing) == model.has_started
      expect party.host().send(Server.talk.recent(party.id)).map(line => line.speaker)
        == model.speakers.map(name => if model.seats.has(name) {
          name
        } else {
          Text("{name} (left)")
        })

      for friend in Friend.all {
        seen = friends[Int(friend)].send(Server.picnics.mine())
        expect seen.size <= 1 and seen.first()?.my_seat == model.seats.find(friend.shown())
      }

      // A link that has been changed never works again.
      if now.invitation != before.invitation { old_links.push(before.invitation) }
      expect old_links.size == model.link_changes
      for code in old_links {
        expect party.guest().send(Server.guests.invitation(code)) fails e and e.kind is :not_found
        expect party.guest().send(Server.guests.accept(code)) fails e and e.kind is :not_found
      }
    }
  })
}

// ## Through the page

test "a newcomer follows a copied invitation, makes an account, sits down and leaves"
    with test_tabs {
  play(() => {
    party = gathered()
    ann = party.open_tab(0)
    ann.click("Add a computer guest")
    ann.click("Copy invitation")
    path: Text = "/invitations/{party.details().invitation}"
    expect ann.copied() is some(link) and link.starts_with("http") and link.ends_with(path)

    cy = open_tab(path)
    join_by_form(cy, "Cy")
    cy.click("Take a seat")
    expect cy.texts(css(".name")) == ["Ann", "Bo", "Aunt Mabel (computer)", "Cy (you)"]
    cy.click("Leave")
    cy.click("Give up my seat")
    expect cy.address() == "/"

    wait(2s)
    ann.click("Remove Bo")
    ann.click("Remove")
    expect ann.texts(css(".name")) == ["Ann (you)", "Aunt Mabel (computer)"]
  })
}

test "the host stops a link that has got out, and everyone keeps their seat" with test_tabs {
  play(() => {
    (party, di) = (gather(all_joined(["Ann", "Bo", "Cy"])), joined("Di"))
    old_code = party.details().invitation
    party.guest().send(Server.guests.leave(party.id))
    bo_tab = party.guest().open_tab("/invitations/{old_code}")
    (ann_tab, cy_tab) = (party.open_tab(0), party.open_tab(2))
    ann_tab.click("New link")

    wait(2s)
    expect bo_tab.has_text(css("h1"), "This invitation no longer works.")
    expect party.guest().send(Server.guests.accept(old_code)) fails e and e.kind is :not_found
    new_code = party.details().invitation
    expect cy_tab.value("Invitation link").ends_with("/invitations/{new_code}")
    expect not cy_tab.is_visible("New link")
    _ = di.send(Server.guests.accept(new_code))
    expect party.details().guests.map(guest => guest.name) == ["Ann", "Cy", "Di"]

    // The button stays when the seats are full, and goes at the start.
    for _ in 0..3 { party.host().send(Server.guests.add_computer(party.id)) }
    wait(2s)
    ann_tab.click("New link")
    expect party.details().invitation != new_code and party.details().guests.size == 6
    ann_tab.click("Start the picnic")
    expect not ann_tab.is_visible("New link")
  })
}

test "an invitation that's opened too late says so" with test_tabs {
  play(() => {
    tab = joined("Cy").open_tab("/invitations/{started().details().invitation}")
    expect tab.is_visible("This picnic has already started.") and not tab.is_visible("Take a seat")
  })
}

test "an invitation tells a visitor to sign in, and doesn't show them the title" with test_tabs {
  play(() => {
    party = gather(all_joined(["Ann", "Bo"]), is_match: true)
    tab = open_tab("/invitations/{party.details().invitation}")
    expect tab.is_visible(
      "You've been invited to a picnic. Sign in or create an account to take your seat."
    )
    expect not tab.has_text(css("body"), "Sunday lunch")
    expect not tab.received_text().contains("Sunday lunch")
  })
}

// The blanket's first column and row, and its width and height, as they're drawn in a small county.
fn drawn_blanket(tab: BrowserTab) -> List<Int> {
  (meadow, cloth) = (tab.bounding_box(css(".meadow")), tab.bounding_box(css(".cloth")))
  [cloth.x - meadow.x, cloth.y - meadow.y, cloth.width, cloth.height].map(length => {
    (length / meadow.width * 15.0).round().to_int() else panic("the map has no width")
  })
}

test "computer guests come in their order, and the blanket grows with the seats" with test_tabs {
  set_time_limit(120s)
  play(() => {
    tab = gather([joined("Ann")]).open_tab(0)
    expect drawn_blanket(tab) == [6, 6, 3, 2]  // That's G7 to I8.

    var names: List<Text> = ["Ann (you)"]
    for (name, width, height) in [
      ("Aunt Mabel", 3, 2),
      ("The Vicar", 3, 3),
      ("Farmer Giles", 3, 3),
      ("Miss Pym", 4, 3),
      ("Major Crumb", 4, 3),
    ] {
      tab.click("Add a computer guest")
      names.push("{name} (computer)")
      expect tab.texts(css(".name")) == names and drawn_blanket(tab) == [6, 6, width, height]
    }

    tab.click("Remove The Vicar")
    vicar = names.remove(2)
    expect tab.count(css("dialog")) == 0 and tab.texts(css(".name")) == names
    tab.click("Add a computer guest")
    expect tab.texts(css(".name")) == names + [vicar]
  })
}
