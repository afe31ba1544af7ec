// These tests break each rule in `State.rules` on purpose. The mutations never do, so nothing else
// would notice if a rule were weakened or removed.

import ../share/county
import ./turns { whole_game }
import ./picnics

fn is_allowed(
  user_id: Str,
  role: Int = 0,
  before: State = State {},
  make_edit: fn(edit State),
) -> Bool {
  var after = copy before, tx = saved_state.fake_tx(user_id, Moment.epoch(), role)
  make_edit(edit after)
  saved_state.run_rules(before, after, edit tx)
  tx.broken_rule is none
}

// Whether the user may turn one picnic into another. None stands for no picnic.
fn may_change(user_id: Str, was: Picnic?, now: Picnic?) -> Bool {
  var before = State {}
  if was is some(picnic) { before.picnics.put("1", picnic) }
  is_allowed(user_id, before: before, current => {
    if now is some(picnic) { current.picnics.put("1", picnic) } else { current.picnics.remove("1") }
  })
}

// Ann is the host, and Bo is her guest.
fn gathering() -> Picnic {
  Picnic {
    title: "Lunch",
    host_id: "ann",
    invitation: "code",
    county: county.scattered(:small, 1),
    players: [:person("ann"), :person("bo")],
    changed_at: Moment.epoch(),
  }
}

test "only staff can set someone else's name" {
  expect is_allowed("ann", current => current.names.put("ann", "Ann"))
  expect not is_allowed("bo", current => current.names.put("ann", "Ann"))
  expect is_allowed("bo", Role.staff.rank(), current => current.names.put("ann", "Ann"))
}

test "only the host arranges a picnic" {
  (was, now): (Picnic?, Picnic?) = each(
    (none, gathering()),
    (gathering(), none),
    (gathering(), Picnic { ..gathering(), county: county.scattered(:small, 2) }),
    (
      gathering(),
      Picnic { ..gathering(), players: [:person("ann"), :person("bo"), :computer("Mo")] },
    ),
  )
  expect may_change("ann", was, now)
  expect not may_change(each("bo", "cy", ""), was, now)
}

test "a guest can give up their own seat, but can't take over as the host" {
  without_bo = Picnic { ..gathering(), players: [:person("ann")] }
  expect may_change("bo", gathering(), without_bo) and not may_change("cy", gathering(), without_bo)
  expect not may_change("bo", gathering(), Picnic { ..gathering(), host_id: "bo" })
}

// The test game after this many moves.
fn after_moves(count: Int) -> Picnic {
  Picnic {
    ..gathering(),
    county: picnics.test_county(),
    stage: :playing,
    moves: whole_game[..count].map(it => it.1),
  }
}

test "the county and the seats are fixed once play has begun" {
  was = after_moves(0)
  bo_gone = Picnic { ..was, players: [:person("ann"), :computer("Mo")] }
  expect may_change("bo", was, bo_gone)
  expect not may_change(
    "ann",
    was,
    each(
      bo_gone,
      Picnic { ..was, stage: :gathering },
      Picnic { ..was, county: county.scattered(:small, 2) },
      Picnic { ..was, players: was.players.reversed() },
      Picnic { ..was, players: was.players + [:computer("Mo")] },
    ),
  )
}

test "each move is legal, is made by the player whose turn it is, and is never taken back" {
  expect may_change("bo", after_moves(2), after_moves(3))
  expect not may_change(each("ann", "cy", ""), after_moves(2), after_moves(3))
  expect not may_change(each("ann", "bo"), after_moves(2), after_moves(each(1, 4)))
  expect not may_change("ann", none, after_moves(1))

  too_soon = Picnic { ..after_moves(1), moves: after_moves(1).moves + [:unfold(:east)] }
  expect not may_change("bo", after_moves(1), too_soon)
}

test "a finished picnic keeps its true scores" {
  finished = Picnic { ..after_moves(12), stage: :finished([3, 2]) }
  rigged = Picnic { ..finished, stage: :finished([3, 4]) }
  expect may_change("bo", after_moves(11), finished)
  expect not may_change("bo", each(after_moves(11), finished), rigged)
  expect not may_change("ann", after_moves(11), Picnic {
    ..after_moves(11),
    stage: :finished([3, 2]),
  })

  expect not may_change("ann", finished, none)
}

fn may_say(user_id: Str, speaker_id: Str) -> Bool {
  var before = State {}
  before.picnics.put("1", gathering())
  remark = Private("1", Remark { speaker_id, text: "Hello" })
  is_allowed(user_id, before: before, current => current.remarks.put(("1", "a"), remark))
}

test "only a picnic's players speak at it, each in their own name" {
  expect may_say("bo", "bo") and not may_say("ann", "bo") and not may_say("cy", "cy")
}
