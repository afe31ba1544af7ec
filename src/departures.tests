import test_tabs
import server/saved_state
import server/scenarios { kill, start, wait }
import ../share/game { at }
import ./account { ann_and, namesake }
import ./helpers/counties { test_county }
import ./helpers/parties { gather, gathered, started }
import ./hosting
import ./main { play }
import ./picnics
import ./turns

with scenarios

// ## Being removed

test "a guest who is removed can't come back by the old invitation" {
  play(() => {
    party = gathered()
    before = party.details()
    party.host().send(Server.guests.remove(party.id, Seen.of(before.guests[1])))
    expect party.guest().send(Server.picnics.one(party.id)) fails e and e.kind is :not_found
    expect party.guest().send(Server.guests.accept(before.invitation)) fails e
      and e.message.contains("no longer works")
  })
}

test "a host whose screen is behind doesn't remove whoever has that seat now" {
  play(() => {
    party = gathered()
    bo_as_seen = Seen.of(party.details().guests[1])
    party.host().send(Server.guests.add_computer(party.id))
    party.guest().send(Server.guests.leave(party.id))
    expect party.host().send(Server.guests.remove(party.id, bo_as_seen)) fails e
      and e.code == "changed_elsewhere"
    expect party.details().guests.map(guest => guest.name) == ["Ann", "Aunt Mabel"]
  })
}

test "the host doesn't remove a namesake who moves up while they're being asked to confirm"
    with test_tabs {
  play(() => {
    (party, other_bo) = (gathered(), namesake("Bo", "bo2"))
    ann = party.open_tab(0)
    ann.click("Remove Bo")
    _ = other_bo.send(Server.guests.accept(party.details().invitation))
    party.guest().send(Server.guests.leave(party.id))
    wait(2s)
    ann.click("Remove")
    expect other_bo.send(Server.picnics.mine()).size == 1
  })
}

test "the host removes just the one of two namesakes whom she was shown" with test_tabs {
  play(() => {
    party = gather(ann_and(["Bo", "Bo"]))
    (shown, seat_counts) = each(("Bo", [0, 1]), ("Bo (2)", [1, 0]))
    ann = party.open_tab(0)
    ann.click("Remove {shown}")
    ann.click("Remove")
    expect party.people[1..].map(bo => bo.send(Server.picnics.mine()).size) == seat_counts
  })
}

// Each of these comes if they're away, and goes if they're seated.
type Visits = List<Namesake> where it.size <= 6
type Namesake = first | second | third

test "a removal unseats the person who was shown, or nobody" (visits: Visits) {
  var db = state.empty_state(), host = saved_state.fake_tx("ann", Moment.epoch())
  id = hosting.create(edit db, edit host, test_county(), "Lunch")
  code = db.hosted("ann", id).invitation
  for visitor in Namesake.all { db.names.put(visitor.name, "Bo") }
  for visitor in [Namesake.first, Namesake.second] { come_or_go(edit db, id, code, visitor) }
  (seat, shown) = each((1, Player.person("first")), (2, Player.person("second")))
  seen = Seen.of(list(db, db.hosted("ann", id), "ann")[seat])

  for visitor in visits { come_or_go(edit db, id, code, visitor) }
  before = db.hosted("ann", id).players
  if before.get(seat) == shown {
    remove(edit db, edit host, id, seen)
    expect db.hosted("ann", id).players == before.filter(player => player != shown)
  } else {
    expect remove(edit db, edit host, id, seen) fails _
    expect db.hosted("ann", id).players == before
  }
}

fn come_or_go(edit db: State, id: Text, code: Text, visitor: Namesake) {
  var tx = saved_state.fake_tx(visitor.name, Moment.epoch())
  if db.hosted("ann", id).seat_of(visitor.name) is none {
    _ = accept(edit db, edit tx, code)
  } else {
    leave(edit db, edit tx, id)
  }
}

// ## Leaving

test "the computer plays for a guest who left, even after a restart, and never for anyone else" {
  play(() => {
    party = started()
    party.guest().send(Server.guests.leave(party.id))
    expect party.details().guests[1].name == "Bo's stand-in"
    expect party.guest().send(Server.picnics.mine()).is_empty()

    party.host().send(Server.turns.make_move(party.id, 0, :place(at(6, 6), :pie)))
    kill()
    start([])
    wait(1h)

    // It has set a dish, unfolded and led the second round, and is waiting for Ann.
    expect party.details().moves.size == 4
  })
}
