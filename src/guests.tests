import tasks
import server/scenarios { TestClient, kill, start }
import ./account { joined, signed_in }
import ./helpers/parties { gathered }
import ./hosting
import ./main { play }
import ./people
import ./picnic { Stage }
import ./picnics
import ./results
import ./talk

with scenarios

test "a start that races an arrival and a departure has just the players who were told so" {
  play(() => {
    (party, cy) = (gathered(), joined("Cy"))
    code = party.details().invitation
    simulate(only: [], () => {
      statuses = tasks.map_index(3, i => match i {
        0 => party.host().post_call(Server.hosting.start(party.id)).status()
        1 => party.guest().post_call(Server.guests.leave(party.id)).status()
        else => cy.post_call(Server.guests.accept(code)).status()
      })

      expect statuses.all(status => status < 500) and statuses[1] == 200
      (has_started, is_cy_in, now) = (statuses[0] == 200, statuses[2] == 200, party.details())
      names = now.guests.map(guest => guest.name)
      expect now.stage == if has_started { Stage.playing } else { Stage.gathering }
      expect match (has_started, is_cy_in) {
        (true, true) => names == ["Ann", "Cy"] or names == ["Ann", "Bo's stand-in", "Cy"]
        (true, false) => names == ["Ann", "Bo's stand-in"]
        (false, true) => names == ["Ann", "Cy"]
        (false, false) => false
      }
    })
  })
}

// Everything that someone is sent about a picnic, by its queries and on its screens.
fn sent_to(viewer: TestClient, id: Text, code: Text) -> Text {
  var sent = ""
  for reply in [
    viewer.post_call(Server.picnics.one(id)),
    viewer.post_call(Server.picnics.mine()),
    viewer.post_call(Server.guests.invitation(code)),
    viewer.post_call(Server.talk.recent(id)),
    viewer.post_call(Server.results.mine()),
  ] {
    sent.add(reply.body)
  }

  for path in ["/", "/picnics/{id}", "/invitations/{code}"] { sent.add(viewer.get(path).body) }
  sent
}

test "only the host is sent another person's account id, and only before the start" {
  play(() => {
    (party, cy) = (gathered(), joined("Cy"))
    party.host().send(Server.talk.say(party.id, "Hello"))
    people = signed_in("admin").send(Server.people.list())
    stage = each("gathering", "playing", "finished")
    if stage != "gathering" { party.start() }
    if stage == "finished" { party.play_until(12) }

    for (name, viewer) in [("Ann", party.host()), ("Bo", party.guest()), ("Cy", cy)] {
      sent = sent_to(viewer, party.id, party.details().invitation)
      known = people.filter(person => person.name != name and sent.contains(person.id))
      expected: List<Text> = if name == "Ann" and stage == "gathering" { ["Bo"] } else { [] }
      expect sent.contains("Sunday lunch") and known.map(person => person.name) == expected
    }
  })
}

test "the host keeps their seat, and can't add a seventh player" {
  play(() => {
    party = gathered()
    expect party.host().send(Server.guests.leave(party.id)) fails e and e.message == host_stays
    expect party.host()
        .send(Server.guests.remove(party.id, Seen.of(party.details().guests[0]))) fails e
      and e.message == host_stays
    for _ in 0..4 { party.host().send(Server.guests.add_computer(party.id)) }
    expect party.host().send(Server.guests.add_computer(party.id)) fails e and e.message == no_seats
  })
}

// ## A model of the guest list

type Friend = bo | cy

type Step =
  | accept(Friend)
  | use_first_link(Friend)
  | leave(Friend)
  | say(Friend)
  | add_computer
  | remove_second
  | new_link
  | start_play
  | crash

type Steps = List<Step> where it.size <= 16

data Model {
  seats: List<Text> = ["Ann", "Bo"],
  speakers: List<Text> = [],
  has_started: Bool = false,
  link_changes: Int = 0,
}

table Friend.shown(self) -> Text {
  :bo => "Bo"
  :cy => "Cy"
}

// Returns false if the step is refused.
fn Model.apply(edit self, step: Step) -> Bool {
  match step {
    :accept(friend) => return @seats.has(friend.shown()) or @sit(friend.shown())
    :use_first_link(friend) => return @link_changes == 0 and @apply(:accept(friend))
    :add_computer => return @sit("computer")
    :leave(friend) => {
      seat = @seats.find(friend.shown()) else return false
      if @has_started { @seats[seat] = "computer" } else { _ = @seats.remove(seat) }
    }
    :say(friend) => {
      if not @seats.has(friend.shown()) { return false }
      @speakers.push(friend.shown())
    }
    :remove_second | :start_play if @has_started or @seats.size < 2 => return false
    :remove_second => if @seats.remove(1) != "computer" { @link_changes += 1 }
    :new_link if @has_started => return false
    :new_link => @link_changes += 1
    :start_play => @has_started = true
    :crash => {}
  }

  true
}

fn Model.sit(edit self, name: Str) -> Bool {
  if @has_started or @seats.size == 6 { return false }
  @seats.push(name)
  true
}

test "who is seated, and who can see and speak, agree with the model" (steps: Steps) {
  set_time_limit(120s)
  play(() => {
    party = gathered()
    friends = [party.guest(), joined("Cy")]
    first_link = party.details().invitation
    var model = Model {}, old_links = List<Text>()
    for step in steps {
      before = party.details()
      reply = match step {
        :accept(friend) => friends[Int(friend)].post_call(Server.guests.accept(before.invitation))
        :use_first_link(friend) => friends[Int(friend)].post_call(Server.guests.accept(first_link))
        :leave(friend) => friends[Int(friend)].post_call(Server.guests.leave(party.id))
        :say(friend) => friends[Int(friend)].post_call(Server.talk.say(party.id, "Hello"))
        :add_computer => party.host().post_call(Server.guests.add_computer(party.id))
        :remove_second => {
          second = before.guests.get(1)
            else Guest { seat: 1, user_id: none, name: "Bo", is_host: false, is_computer: false }
          party.host().post_call(Server.guests.remove(party.id, Seen.of(second)))
        }
        :new_link => party.host().post_call(Server.guests.new_link(party.id))
        :start_play => party.host().post_call(Server.hosting.start(party.id))
        :crash => {
          kill()
          start([])
          party.host().post_call(Server.picnics.one(party.id))
        }
      }

      is_accepted = model.apply(step)
      expect if is_accepted { reply.status() == 200 } else { 400 <= reply.status() < 500 }
      now = party.details()
      expect now.guests.map(guest => if guest.is_computer { Text("computer") } else { guest.name })
        == model.seats
      expect (now.stage is :playing) == model.has_started
      expect party.host().send(Server.talk.recent(party.id)).map(line => line.speaker)
        == model.speakers.map(name => if model.seats.has(name) {
          name
        } else {
          Text("{name} (left)")
        })

      for friend in Friend.all {
        seen = friends[Int(friend)].send(Server.picnics.mine())
        expect seen.size <= 1 and seen.first()?.my_seat == model.seats.find(friend.shown())
      }

      // A link that has been changed never works again.
      if now.invitation != before.invitation { old_links.push(before.invitation) }
      expect old_links.size == model.link_changes
      for code in old_links {
        expect party.guest().send(Server.guests.invitation(code)) fails e and e.kind is :not_found
        expect party.guest().send(Server.guests.accept(code)) fails e and e.kind is :not_found
      }
    }
  })
}
