import server/access_test { Customer }
import server/scenarios { Reply, TestClient, anonymous, as_user, checkpoint, wait }
import server/two_worlds
import ../share/county { Food }
import ../share/game { at }
import ./absences
import ./account { join_with_address, joined, mailed_code, namesake, signed_in }
import ./guests
import ./helpers/counties { test_county, whole_game }
import ./helpers/parties { Party, gather, gathered, started }
import ./hosting
import ./main { play }
import ./people { invited }
import ./picnic { Title }
import ./picnics
import ./reset
import ./results
import ./talk
import ./turns

// This fails if a user can see or change what's another's, or use what's only for staff. It finds
// each export by itself. What the app is meant to share is listed here.
test "each route keeps users apart" with scenarios {
  set_time_limit(20m)
  access_test.run(play, set_up_users, [
    :shared("/_calls/account/join"),
    :shared("/_calls/reset/*"),
    // An invitation works for whoever has it.
    :shared_input("/_calls/guests/invitation", "code"),
    :shared_input("/_calls/guests/accept", "code"),
  ])
}

// The test above lets a `:shared` route send anything. This one plays a scene twice, changing only
// a secret, and fails if any route then sends an outsider something different.
test "only staff can tell what a member's email address is" with scenarios {
  set_time_limit(20m)
  two_worlds.run(play, worlds => {
    (admin, (bo, _)) = (signed_in("admin"), invited("bo"))
    _ = worlds.secretly_either(
      owner: admin,
      outsiders: [bo, anonymous()],
      () => admin.post_call(Server.people.invite("Ann", "ann@example.com", :member)),
      () => admin.post_call(Server.people.invite("Ann", "amy@example.com", :member)),
    )
    try_hosting(bo, admin)
    try_hosting(admin, bo)
  })
}

test "playing and talking with someone doesn't give away their email address" with scenarios {
  set_time_limit(20m)

  // Bo's tries include Ann's mailed code and her password, which are meant to work at these two.
  // account.tests shows that they tell nothing to someone who has neither.
  ways_in: [Str] = ["POST /_calls/account/join", "POST /_calls/account/sign_in"]
  two_worlds.run(play, except: ways_in, worlds => {
    (admin, bo) = (signed_in("admin"), joined("bo"))
    ann = as_user("Ann").with_login(
      worlds.secretly_either(
        owner: admin,
        outsiders: [bo],
        () => join_with_address("Ann", "ann"),
        () => join_with_address("Ann", "amy"),
      )
    )
    set_up_picnics(ann, bo, "Ann")
    try_hosting(bo, ann)
    try_resetting(bo, "cy")
  })
}

// The outsiders are given the invitation too. That's meant to show them the title and the guests.
test "neither a stranger nor an admin can tell what's played or said at a picnic" with scenarios {
  set_time_limit(20m)
  two_worlds.run(play, worlds => {
    (party, stranger, admin) = (started(), joined("mal"), signed_in("admin"))
    _ = worlds.secretly_either(
      owner: party.host(),
      outsiders: [stranger, admin],
      () => serve_and_say(party, :pie, "Marry me"),
      () => serve_and_say(party, :salad, "I'm off!"),
    )
    try_hosting(stranger, admin)
    try_hosting(admin, stranger)
    try_resetting(stranger, "cy")
    try_resetting(admin, "di")
  })
}

test "neither a guest nor anyone with the link can tell which account another guest has"
    with scenarios {
  set_time_limit(20m)
  two_worlds.run(play, worlds => {
    (party, cy) = (gathered(), joined("cy"))
    (one_di, other_di) = (namesake("Di", "di1"), namesake("Di", "di2"))
    code = party.details().invitation
    _ = worlds.secretly_either(
      owner: party.host(),
      outsiders: [party.guest(), cy],
      () => sit_and_say(one_di, code),
      () => sit_and_say(other_di, code),
    )
    try_hosting(party.guest(), cy)
    try_hosting(cy, party.guest())
    try_resetting(party.guest(), "ed")
    try_resetting(cy, "flo")
  })
}

fn sit_and_say(guest: TestClient, code: Text) -> Reply {
  guest.post_call(Server.talk.say(guest.send(Server.guests.accept(code)), "Hello"))
}

fn serve_and_say(party: Party, food: Food, text: RemarkText) -> Reply {
  party.host().send(Server.turns.make_move(party.id, 0, :place(at(6, 6), food)))
  party.host().post_call(Server.talk.say(party.id, text))
}

// These are the calls for which two_worlds can't make up arguments that work.
fn try_hosting(host: TestClient, guest: TestClient) {
  finish_and_play_again(host, guest, "Sunday lunch")
  id = gather([host, guest]).id
  guest.send(Server.guests.leave(id))
  host.send(Server.guests.new_link(id))
  for _ in 0..2 { host.send(Server.guests.add_computer(id)) }
  host.send(Server.guests.remove(id, calls.Seen.of(host.send(Server.picnics.one(id)).guests[1])))
  host.send(Server.hosting.set_match(id, true))
  host.send(Server.hosting.lay_out(id, test_county()))
  host.send(Server.hosting.set_village(id, at(1, 1), :pie))
  host.send(Server.hosting.start(id))
  host.send(Server.turns.make_move(id, 0, :place(at(6, 6), :pie)))
  reach_second_game(host, guest, "Sunday lunch")
  outwait(host, guest, "Sunday lunch")
}

// A link signs its member out, so the outsider uses one for a spare account.
fn try_resetting(outsider: TestClient, spare: Str) {
  _ = joined(spare)
  since = checkpoint()
  outsider.send(Server.reset.send_link("{spare}@example.com"))
  outsider.send(Server.reset.set_password(mailed_code(spare, since), "another-password"))
}

// What staff may use comes after `except`, so that a route that's added later is refused too.
const only_for_admins = """
  /_calls/people/* except /_calls/people/list /_calls/people/invite /_calls/people/withdraw
  /_calls/people/set_disabled
  """

// This is called for each of two users, on one server. If the test can't make an export work, it
// prints a line to add here, and a release waits for that.
fn set_up_users(name: Str) -> Customer {
  (user, signed_out, admin) = (joined(name), joined("old-{name}"), signed_in("admin"))
  expect signed_out.post("/_calls/sign_out", "").status() == 204
  ((clerk, _), (leaver, leaver_id)) =
    (invited("clerk-{name}", :staff), invited("left-{name}", :staff))
  friend = joined("friend-{name}")
  set_up_picnics(user, friend, name)
  Customer {
    people: [user, friend],
    staff: [copy admin, copy clerk],  // They may see every user's data.
    staff_only: ["/_calls/people/*"],
    refused: [(signed_out, "/_calls/account/my_name"), (clerk, only_for_admins)],
    leavers: [(leaver, admin.new_call(Server.people.set_disabled(leaver_id, true)))],
  }
}

// The user hosts a picnic at each stage, and is a guest at another.
fn set_up_picnics(user: TestClient, friend: TestClient, name: Str) {
  lunch = gather([user, friend], title: "{name}'s lunch").id
  user.send(Server.guests.new_link(lunch))
  user.send(Server.hosting.set_match(lunch, true))
  user.send(Server.hosting.lay_out(lunch, test_county()))
  user.send(Server.hosting.set_village(lunch, at(1, 1), :pie))
  user.send(
    Server.guests.remove(lunch, calls.Seen.of(user.send(Server.picnics.one(lunch)).guests[1]))
  )

  tea = gather([user, friend], title: "{name}'s tea").id
  user.send(Server.talk.say(tea, "{name} says hello"))
  user.send(Server.hosting.start(tea))
  user.send(Server.turns.make_move(tea, 0, :place(at(6, 6), :pie)))

  _ = gather([friend, user], title: "{name}'s supper")
  finish_and_play_again(user, friend, "{name}'s brunch")
  reach_second_game(user, friend, "{name}'s match")
  outwait(user, friend, "{name}'s elevenses")
}

fn outwait(host: TestClient, guest: TestClient, title: Title) {
  party = gather([host, guest], title: title).started()
  party.play_until(1)
  wait(10m)
  host.send(Server.absences.give_seat(party.id, 1))
}

fn reach_second_game(host: TestClient, guest: TestClient, title: Title) {
  party = gather([host, guest], title: title, is_match: true).started()
  party.play_until(whole_game.size)
  party.press_next()
}

fn finish_and_play_again(host: TestClient, guest: TestClient, title: Title) {
  party = gather([host, guest], title: title).started()
  party.play_until(whole_game.size)
  _ = host.send(Server.hosting.play_again(party.id))
  guest.send(Server.results.remove(party.id))
}
