// These tests break each rule in `State.rules` on purpose. The mutations never do, so nothing else
// would notice if a rule were weakened or removed.

import ../share/county

fn is_allowed(
  user_id: Str,
  role: Int = 0,
  before: State = State {},
  make_edit: fn(edit State),
) -> Bool {
  var after = copy before, tx = saved_state.fake_tx(user_id, Moment.epoch(), role)
  make_edit(edit after)
  saved_state.run_rules(before, after, edit tx)
  tx.broken_rule is none
}

// Whether the user may turn one picnic into another. None stands for no picnic.
fn may_change(user_id: Str, was: Picnic?, now: Picnic?) -> Bool {
  var before = State {}
  if was is some(picnic) { before.picnics.put("1", picnic) }
  is_allowed(user_id, before: before, current => {
    if now is some(picnic) { current.picnics.put("1", picnic) } else { current.picnics.remove("1") }
  })
}

// Ann is the host, and Bo is her guest.
fn gathering() -> Picnic {
  Picnic {
    title: "Lunch",
    host_id: "ann",
    invitation: "code",
    county: county.scattered(:small, 1),
    players: [:person("ann"), :person("bo")],
    changed_at: Moment.epoch(),
  }
}

test "only staff can set someone else's name" {
  expect is_allowed("ann", current => current.names.put("ann", "Ann"))
  expect not is_allowed("bo", current => current.names.put("ann", "Ann"))
  expect is_allowed("bo", Role.staff.rank(), current => current.names.put("ann", "Ann"))
}

test "only the host arranges a picnic" {
  (was, now): (Picnic?, Picnic?) = each(
    (none, gathering()),
    (gathering(), none),
    (gathering(), Picnic { ..gathering(), county: county.scattered(:small, 2) }),
    (
      gathering(),
      Picnic { ..gathering(), players: [:person("ann"), :person("bo"), :computer("Mo")] },
    ),
  )
  expect may_change("ann", was, now)
  expect not may_change(each("bo", "cy", ""), was, now)
}

test "a guest can give up their own seat, but can't take over as the host" {
  without_bo = Picnic { ..gathering(), players: [:person("ann")] }
  expect may_change("bo", gathering(), without_bo) and not may_change("cy", gathering(), without_bo)
  expect not may_change("bo", gathering(), Picnic { ..gathering(), host_id: "bo" })
}
