// These tests break each of State's rules and invariants on purpose. The mutations never do, so
// nothing else would notice if one were weakened or removed.
import bytes
import codec
import server/backend
import ../share/county { County, Food }
import ../share/game { at, small_game }
import ./helpers/counties { test_county, whole_game }
import ./results

// For tests that call exports directly, with no server.
pub fn empty_state() -> State { State {} }

const allowed = "It's allowed."

// The name of the first rule that the edit breaks, or else `allowed`. A test names the rule that it
// expects, since another may refuse the same edit.
fn verdict(
  user_id: Str,
  role: Int = 0,
  before: State = State {},
  make_edit: fn(edit State),
) -> Text {
  var after = copy before, tx = saved_state.fake_tx(user_id, Moment.epoch(), role)
  make_edit(edit after)
  saved_state.run_rules(before, after, edit tx)
  if tx.broken_rule is some(rule) { "{rule}" } else { allowed }
}

// The verdict when the user turns one picnic into another. None stands for no picnic.
fn changing(user_id: Str, was: Picnic?, now: Picnic?) -> Text {
  var before = State {}
  if was is some(picnic) { before.picnics.put("1", picnic) }
  verdict(user_id, before: before, current => {
    if now is some(picnic) { current.picnics.put("1", picnic) } else { current.picnics.remove("1") }
  })
}

// Ann is the host, and Bo is her guest.
fn gathering() -> Picnic {
  Picnic {
    title: "Lunch",
    host_id: "ann",
    invitation: "code",
    county: county.scattered(:small, 1),
    players: [:person("ann"), :person("bo")],
    changed_at: Moment.epoch(),
  }
}

fn alone() -> Picnic { Picnic { ..gathering(), players: [:person("ann")] } }

// The test game after this many moves.
fn after_moves(count: Int) -> Picnic {
  Picnic {
    ..gathering(),
    county: test_county(),
    stage: :playing,
    moves: whole_game[..count].map(it => it.1),
  }
}

fn finished() -> Picnic { Picnic { ..after_moves(12), stage: :finished([3, 2]) } }

// The test game is over, and was the first of a match.
fn between_games() -> Picnic {
  Picnic { ..after_moves(11), is_match: true }.with_move(whole_game[11].1)
}

fn second_game() -> Picnic { between_games().with_next_game(1) }

// ## Accounts

test "only staff can set someone else's name" {
  expect verdict("ann", current => current.names.put("ann", "Ann")) == allowed
  expect verdict("bo", current => current.names.put("ann", "Ann")).starts_with("only staff")
  expect verdict("bo", Role.staff.rank(), current => current.names.put("ann", "Ann")) == allowed
}

test "a host who has reached the daily limit adds no picnic, but can finish one" {
  var before = State {}
  count = each(49, 50, 51)
  for number in 0..count {
    before.picnics.put("old {number}", Picnic { ..finished(), invitation: "{number}" })
  }

  expect verdict("ann", before: before, current => current.picnics.put("1", alone()))
    == if count < 50 { allowed } else { "a host who has reached the daily limit adds no picnic" }

  bos_own = Picnic { ..alone(), host_id: "bo", players: [:person("bo")] }
  expect verdict("bo", before: before, current => current.picnics.put("1", bos_own)) == allowed

  before.picnics.put("1", after_moves(11))
  expect verdict("bo", before: before, current => current.picnics.put("1", finished())) == allowed
}

// A picnic finished, or else last changed, this many half days ago, give or take a millisecond. If
// that's negative, the clock has been set back.
data Past {
  is_anns: Bool,
  is_finished: Bool,
  is_match: Bool,
  is_removed: Bool,
  half_days: HalfDays,
  ms: Nudge,
}

type HalfDays = Int where -1 <= it <= 3
type Nudge = Int where -1 <= it <= 1

test "the daily limit counts just what the user hosted that finished in the last 24 hours" (
  pasts: List<Past>,
) {
  now = Moment.epoch() + 1000h
  var db = State {}, expected = 0
  for number, past in pasts {
    age = 12h * past.half_days + 1ms * past.ms
    if past.is_anns and past.is_finished and age < 24h {
      expected += if past.is_match { 2 } else { 1 }
    }

    // Ann plays at them all, and the other host's id begins with hers.
    ids: List<Text> = if past.is_anns { ["ann", "anna"] } else { ["anna", "ann"] }
    picnic = Picnic {
      ..if past.is_finished { finished() } else { gathering() },
      host_id: ids[0],
      players: ids.map(id => Player.person(id)),
      is_match: past.is_match,
      removed_by: if past.is_finished and past.is_removed { ids } else { [] },
      invitation: "{number}",
      changed_at: now - age,
    }

    db.picnics.put("{number}", picnic)
  }

  expect db.hosted_in_last_day("ann", now) == expected
}

// ## Hosting and seats

const hosting_rule = "only the host arranges a picnic"

test "only the host arranges a picnic" {
  (was, now): (Picnic?, Picnic?) = each(
    (none, alone()),
    (gathering(), none),
    (after_moves(1), none),
    (gathering(), Picnic { ..gathering(), stage: :playing }),
    (gathering(), Picnic { ..gathering(), is_match: true }),
    (gathering(), Picnic { ..gathering(), county: county.scattered(:small, 2) }),
    (
      gathering(),
      Picnic { ..gathering(), players: [:person("ann"), :person("bo"), :computer("Mo")] },
    ),
  )
  expect changing("ann", was, now) == allowed
  expect changing(each("bo", "cy", ""), was, now) == hosting_rule
}

test "a guest can give up their own seat, but can't take over as the host" {
  without_bo = Picnic { ..gathering(), players: [:person("ann")] }
  expect changing("bo", gathering(), without_bo) == allowed
  expect changing("cy", gathering(), without_bo) == hosting_rule
  expect changing("bo", gathering(), Picnic { ..gathering(), host_id: "bo" }) == hosting_rule
}

test "a guest can take the next seat, but not a second one or a better one" {
  (ann, bo, cy) = (Player.person("ann"), Player.person("bo"), Player.person("cy"))
  expect changing("cy", gathering(), Picnic { ..gathering(), players: [ann, bo, cy] }) == allowed
  (user_id, players): (Text, List<Player>) = each(
    ("cy", [ann, bo, cy, cy]),
    ("cy", [cy, ann, bo]),
    ("cy", [ann, cy]),
    ("bo", [ann, bo, bo]),
    ("bo", [ann, bo, cy]),
    ("bo", [bo, ann]),
  )
  expect changing(user_id, gathering(), Picnic { ..gathering(), players }) == hosting_rule
}

test "a person only gets a seat by taking it" {
  expect changing("bo", alone(), gathering()) == allowed
  expect changing("ann", each(none, some(alone())), gathering())
    == "a person only gets a seat by taking it"
}

test "only the host changes the title or the ways in, at any stage" {
  was = each(gathering(), after_moves(1), finished())
  now = each(
    Picnic { ..was, title: "Bo's lunch" },
    Picnic { ..was, invitation: "another", has_new_link: true },
    Picnic { ..was, has_new_link: true },
  )
  expect changing("ann", was, now) == allowed
  expect changing(each("bo", "cy", ""), was, now) == hosting_rule
}

test "a rematch stays tied to the picnic before it, and no other picnic becomes one" {
  picnic = each(gathering(), after_moves(1), finished())
  (from, to): (Text?, Text?) = each(("2", none), ("2", "3"), (none, "2"))
  (was, now) = (Picnic { ..picnic, rematch_of: from }, Picnic { ..picnic, rematch_of: to })
  expect changing("ann", was, now) == "a rematch stays tied to the picnic before it"
  expect changing(each("bo", "cy", ""), was, now) == hosting_rule
}

test "once its link has changed, a picnic is marked so for good" {
  (was, now) = each(
    (gathering(), Picnic { ..gathering(), invitation: "another" }),
    (Picnic { ..gathering(), has_new_link: true }, gathering()),
  )
  expect changing("ann", was, now) == "once its link has changed, a picnic is marked so for good"
}

test "the county and the seats are fixed once play has begun" {
  was = after_moves(0)
  bo_gone = Picnic { ..was, players: [:person("ann"), :computer("Mo")] }
  expect changing("bo", was, bo_gone) == allowed
  now = each(
    bo_gone,
    Picnic { ..was, stage: :gathering },
    Picnic { ..was, is_match: true },
    Picnic { ..was, county: county.scattered(:small, 2) },
    Picnic { ..was, players: was.players.reversed() },
    Picnic { ..was, players: was.players + [:computer("Mo")] },
  )
  expect changing("ann", was, now).starts_with("the county and the seats")

  handed_on = Picnic { ..was, players: [:person("ann"), :person("cy")] }
  expect changing("bo", was, handed_on).starts_with("the county and the seats")
}

test "the host gives away no seat but that of a guest whose turn has waited ten minutes" {
  (ann, bo, cy) = (Player.person("ann"), Player.person("bo"), Player.person("cy"))
  bos_turn = Picnic { ..after_moves(1), players: [ann, bo, cy], changed_at: Moment.epoch() - 10m }
  expect giving_away("ann", bos_turn, 1) == allowed
  (user_id, was, seat): (Text, Picnic, Int) = each(
    ("ann", Picnic { ..bos_turn, changed_at: bos_turn.changed_at + 1ms }, 1),
    ("ann", bos_turn, 2),
    ("ann", Picnic { ..bos_turn, players: [ann, :computer("Aunt Mabel"), cy] }, 1),
    ("ann", Picnic { ..between_games(), changed_at: bos_turn.changed_at }, 1),
    ("cy", bos_turn, 1),
    ("", bos_turn, 1),
  )
  expect giving_away(user_id, was, seat).starts_with("the county and the seats")
  expect giving_away("ann", Picnic { ..bos_turn, moves: [] }, 0) == "the host has the first seat"
}

fn giving_away(user_id: Str, was: Picnic, seat: Int) -> Text {
  var now = Picnic { ..was, changed_at: Moment.epoch() }
  now.players[seat] = :computer("Mo")
  changing(user_id, was, now)
}

// ## Play

test "the wait starts afresh with each turn and each departure, and at no other time" {
  (earlier, present) = (Moment.epoch() - 5m, Moment.epoch())
  bo_gone = Picnic { ..after_moves(1), players: [:person("ann"), :computer("Mo")] }
  (user_id, was, now, begins): (Text, Picnic, Picnic, Moment) = each(
    ("ann", Picnic { ..after_moves(0), stage: :gathering }, after_moves(0), present),
    ("bo", after_moves(1), after_moves(2), present),
    ("bo", after_moves(1), bo_gone, present),
    ("bo", between_games(), second_game(), present),
    ("ann", after_moves(1), Picnic { ..after_moves(1), title: "Tea" }, earlier),
  )
  saved = each(earlier - 5m, earlier, present)
  found =
    changing(user_id, Picnic { ..was, changed_at: earlier }, Picnic { ..now, changed_at: saved })
  expect if saved == begins { found == allowed } else { found.starts_with("the wait starts") }
}

const turns_rule =
  "each move is legal, is made by the player whose turn it is, and is never taken back"

test "each move is legal, is made by the player whose turn it is, and is never taken back" {
  expect changing("bo", after_moves(2), after_moves(3)) == allowed
  expect changing(each("ann", "cy", ""), after_moves(2), after_moves(3)) == turns_rule
  expect changing(each("ann", "bo"), after_moves(2), after_moves(each(1, 4))) == turns_rule
  against_mo = Picnic { ..after_moves(1), players: [:person("ann"), :computer("Mo")] }
  expect changing("ann", none, against_mo) == turns_rule

  too_soon = Picnic { ..after_moves(1), moves: after_moves(1).moves + [:unfold(:east)] }
  expect changing("bo", after_moves(1), too_soon) == turns_rule

  var rewritten = after_moves(2)
  rewritten.moves[0] = :place(at(6, 6), :salad)
  expect changing("bo", after_moves(1), rewritten) == turns_rule
}

test "only the server moves for a computer guest" {
  was = Picnic { ..after_moves(1), players: [:person("ann"), :computer("Mo")] }
  now = Picnic { ..was, moves: after_moves(2).moves }
  expect changing("", was, now) == allowed
  expect changing(each("ann", "cy"), was, now) == turns_rule
}

const next_game_rule =
  "a seated person begins the next game, after the last, with the host's foods shuffled"

test "a seated person begins the next game, after the last, with the host's foods shuffled" {
  (was, now) = (between_games(), second_game())
  expect changing(each("ann", "bo"), was, now) == allowed
  expect changing(each("cy", ""), was, now) == next_game_rule
  expect changing("ann", Picnic { ..after_moves(11), is_match: true }, now) == next_game_rule

  food = now.county.villages.get(at(11, 6))
  other_map = each(
    now.county.with_village(at(11, 6), if food == Food.pie { Food.salad } else { Food.pie }),
    now.county.with_village(at(11, 6), none)?.with_village(at(0, 0), food),
    some(County { size: :large, villages: now.county.villages }),
  )
  expect changing("ann", was, Picnic { ..now, county: other_map else never }) == next_game_rule
  expect changing("bo", was, now.with_move(whole_game[0].1)) == turns_rule
}

// ## Results

test "a finished picnic keeps its true scores" {
  expect changing("bo", after_moves(11), finished()) == allowed
  rigged = Picnic { ..finished(), stage: :finished([3, 4]) }
  (user_id, was, now): (Text, Picnic, Picnic?) = each(
    ("bo", after_moves(11), rigged),
    ("bo", finished(), rigged),
    ("bo", finished(), after_moves(12)),
    ("bo", finished(), Picnic { ..finished(), players: [:person("ann"), :computer("Mo")] }),
    ("ann", after_moves(11), Picnic { ..after_moves(11), stage: :finished([3, 2]) }),
    ("ann", finished(), none),
  )
  expect changing(user_id, was, now) == "a finished picnic keeps its true scores"
}

test "a player removes a finished picnic from their own Results alone, and for good" {
  (by_ann, by_bo) =
    (Picnic { ..finished(), removed_by: ["ann"] }, Picnic { ..finished(), removed_by: ["bo"] })
  expect changing("ann", finished(), by_ann) == allowed
  expect changing("bo", by_ann, Picnic { ..finished(), removed_by: ["ann", "bo"] }) == allowed

  unfinished = each(gathering(), after_moves(1), between_games())
  (user_id, was, now): (Text, Picnic?, Picnic) = each(
    ("ann", finished(), by_bo),
    ("", finished(), by_bo),
    ("cy", finished(), Picnic { ..finished(), removed_by: ["cy"] }),
    ("ann", by_ann, finished()),
    ("bo", by_ann, by_bo),
    ("ann", finished(), Picnic { ..by_ann, changed_at: Moment.epoch() + 1h }),
    ("ann", unfinished, Picnic { ..unfinished, removed_by: ["ann"] }),
    ("ann", none, Picnic { ..alone(), removed_by: ["ann"] }),
  )
  expect changing(user_id, was, now).starts_with("a player removes a finished picnic")
}

test "a game that's over keeps its map, its moves, who made them and its scores" {
  rule = "a game that's over keeps its map, its moves, who made them and its scores"
  bo_gone: List<Player> = [:person("ann"), :computer("Mo")]
  was = each(between_games(), second_game())
  expect changing("bo", was, Picnic { ..was, players: bo_gone }) == allowed

  var now = second_game()
  edit past = now.earlier_games[0]
  match each("map", "moves", "players", "scores") {
    "map" => past.county = second_game().county
    "moves" => past.moves[9] = :place(at(0, 4), :salad)
    "players" => past.players = bo_gone
    else => past.scores = [3, 4]
  }

  expect changing("bo", was, now) == rule
  miscredited = Picnic { ..between_games(), seated_at_game_end: bo_gone }
  expect changing("bo", Picnic { ..after_moves(11), is_match: true }, miscredited) == rule
}

// ## Chat

fn may_say(user_id: Str, speaker_id: Str) -> Bool {
  var before = State {}
  before.picnics.put("1", gathering())
  remark = Private("1", Remark { speaker_id, text: "Hello" })
  verdict(user_id, before: before, current => current.remarks.put(("1", "a"), remark)) == allowed
}

test "only a picnic's players speak at it, each in their own name" {
  expect may_say("bo", "bo") and not may_say("ann", "bo") and not may_say("cy", "cy")
}

const deleting_rule = "while its picnic lasts, a line is only deleted from a full chat"

test "what's been said is never edited, and is deleted with its picnic" {
  var before = State {}
  before.picnics.put("1", gathering())
  before.remarks.put(("1", "a"), Private("1", Remark { speaker_id: "ann", text: "Hello" }))
  expect verdict("ann", before: before, current => current.remove_picnic("1")) == allowed

  edited = Private("1", Remark { speaker_id: "ann", text: "Goodbye" })
  editing = verdict("ann", before: before, current => current.remarks.put(("1", "a"), edited))
  unsaying = verdict("ann", before: before, current => { current.remarks.remove(("1", "a")) })
  expect editing.starts_with("only a picnic's players speak") and unsaying == deleting_rule
  expect verdict("ann", before: before, current => { current.picnics.remove("1") })
    == "a picnic that's called off leaves no chat behind"
}

test "a full chat makes room by dropping its oldest line, and no other" {
  hello = Private("1", Remark { speaker_id: "ann", text: "Hello" })
  var before = State {}
  before.picnics.put("1", gathering())

  // The longer chat was saved before there was a limit.
  size = each(100, 150)
  for number in 0..size { before.remarks.put(("1", number.zero_pad(3)), hello) }
  (dropped, expected): (List<Text>, Text) = each(
    (["000"], allowed),
    ([], "a chat doesn't grow past its limit"),
    (["001"], "a chat loses its oldest lines first"),
    (["000", "001"], if size == 100 { deleting_rule } else { allowed }),
  )
  expect expected == verdict("ann", before: before, current => {
    for id in dropped { current.remarks.remove(("1", id)) }
    current.remarks.put(("1", "new"), hello)
  })
}

// ## Invariants

test "the host has the first seat" {
  players: List<Player> = each([:person("bo")], gathering().players.reversed())
  moved = Picnic { ..gathering(), players }
  expect changing("ann", gathering(), moved) == "the host has the first seat"
  behind_mo = Picnic { ..gathering(), players: [:computer("Mo"), :person("ann")] }
  expect changing("ann", none, behind_mo) == "the host has the first seat"
  ann_gone = Picnic { ..after_moves(0), players: [:computer("Mo"), :person("bo")] }
  expect changing("ann", after_moves(0), ann_gone) == "the host has the first seat"
}

test "nobody has two seats, though two stand-ins may have the same name" {
  doubled = Picnic { ..gathering(), players: gathering().players + [:person(each("ann", "bo"))] }
  expect changing("ann", gathering(), doubled) == "nobody has two seats"
  ann_twice = Picnic { ..gathering(), players: [:person("ann"), :person("ann")] }
  expect changing("ann", none, ann_twice) == "nobody has two seats"

  stand_in = Player.computer("Bo's stand-in")
  was = Picnic { ..after_moves(0), players: [:person("ann"), :person("bo"), stand_in] }
  expect changing("bo", was, Picnic { ..was, players: [:person("ann"), stand_in, stand_in] })
    == allowed
}

test "a picnic that has started has two players and a village" {
  expect changing("ann", gathering(), Picnic { ..gathering(), stage: :playing }) == allowed
  was = each(
    Picnic { ..gathering(), players: [:person("ann")] },
    Picnic { ..gathering(), county: small_game(2).county },
  )
  expect changing("ann", was, Picnic { ..was, stage: :playing })
    .ends_with("two players and a village")
}

test "a picnic has no moves before it starts, and doesn't stay in play after its last" {
  expect changing("bo", after_moves(11), after_moves(12)).starts_with("a picnic is in play until")
  expect not picnic_rules.stage_fits_game(Picnic { ..after_moves(1), stage: :gathering })
}

test "a match finishes with its last game and no other, and each game has its true scores" {
  expect picnic_rules.games_are_true(each(between_games(), second_game()))
  var rigged = second_game(), cut_short = second_game()
  rigged.earlier_games[0].scores = [2, 3]
  _ = cut_short.earlier_games[0].moves.pop()
  expect not picnic_rules.games_are_true(
    each(
      rigged,
      cut_short,
      Picnic { ..finished(), is_match: true },
      Picnic { ..between_games(), is_match: false },
      Picnic { ..second_game(), is_match: false },
      Picnic { ..second_game(), stage: :gathering },
    )
  )

  wrong_scores = Picnic { ..between_games(), stage: :between_games([3, 4]) }
  expect changing("bo", Picnic { ..after_moves(11), is_match: true }, wrong_scores)
    .ends_with("each game has its true scores")
}

// ## Picnics that were saved before there were matches

// These are the rows that the last build without matches wrote, for the whole test game and for its
// first four moves.
const old_finished_row =
  "iQcHNAd3EmwtyDGZXmB1c3gIm2LBF2FDYW5uwRdhQmJvbMIq+oKLrfiyBgbA9ZTCKvqCi634sgcHwKQnwfrLwG9y"
    + "wir6gout+LIJBsBBdsIq+oKLrfiyCAfAjPXB+svA60nCKvqCi634sgYEwIz1wir6gout+LIJBMCM9cH6y8BHo8Iq"
    + "+oKLrfiyAATA9ZTCKvqCi634sgAHwPWUwfrLwF0jwULbQgMCRUx1bmNoAOBEY29kZUNhbm6CJ/n8+myCi634sgsG"
    + "wPWUgout+LIKB8CkJ4KLrfiyBgXA9ZSCi634sgsFwPWUgout+LIHBMCM9YKLrfiyCQbAQXbASFY="

const old_mid_round_row =
  "iQcHNAd3EmwtyDGZXmB1c3gIm2LBF2FDYW5uwRdhQmJvZMIq+oKLrfiyBgbA9ZTCKvqCi634sgcHwKQnwfrLwG9y"
    + "wir6gout+LIJBsBBdsDaKUVMdW5jaADgRW90aGVyQ2FuboIn+fz6bIKLrfiyCwbA9ZSCi634sgoHwKQngout+LIG"
    + "BcD1lIKLrfiyCwXA9ZSCi634sgcEwIz1gout+LIJBsBBdsBIVg=="

fn read_old_row(row: Str) -> Picnic {
  bytes.read_row<Picnic>(codec.from_base64(row) else panic("it's base64"))
    else panic("an old row can't be read")
}

test "older picnics open as single games, with the same map, scores, turn and result" {
  var db = State {}
  db.picnics.put("over", read_old_row(old_finished_row))
  db.picnics.put("mid-round", read_old_row(old_mid_round_row))

  (id, saved, scores, to_move): (Text, Picnic, List<Int>, Int?) = each(
    ("over", finished(), [3, 2], none),
    ("mid-round", Picnic { ..after_moves(4), invitation: "other" }, [1, 2], 0),
  )
  picnic = db.seated("bo", id).picnic
  expect picnic == saved and not picnic.is_match and picnic.county == test_county()
  expect picnic.game() is some(game) and game.scores() == scores and game.seat_to_move() == to_move

  expect results.mine(backend.fake_user("bo"), db).outings is [line]
    and (line.title, line.place, line.players, line.fed) == ("Lunch", 2, 2, 2)
}

test "an older picnic can be removed from one player's Results" {
  var before = State {}, tx = saved_state.fake_tx("bo", Moment.epoch() + 1h)
  before.picnics.put("over", read_old_row(old_finished_row))
  var db = copy before
  results.remove(edit db, edit tx, "over")
  saved_state.run_rules(before, db, edit tx)
  expect tx.broken_rule is none
  expect db.own_endings("bo").is_empty() and db.own_endings("ann") == before.own_endings("ann")
}
