// The rules that every change to a picnic or its chat has to pass, by subject. A condition that
// needs only the picnic is in picnic_rules.stet, and one that reads a table is here.
//
// Each rule repeats the same two statements, and the prover needs both. `keeps_rule` tests the rule
// as the server runs, and `proved require`, which never runs, has it proved for every request.
// One helper for them all would leave a failed proof unable to say which rule is broken. These
// proofs only reach the requests while `State.rules` has a `proved require` of its own.
part of state

// Whether each picnic that was added, changed or removed passes this test.
fn all_pass(before: State, after: State, allows: fn(Picnic?, Picnic?) -> Bool) -> Bool {
  after.picnics.all_changes(before.picnics, (_, was, now) => allows(was, now))
}

// ## Hosting and seats

fn adds_within_daily_limit(before: State, was: Picnic?, now: Picnic?, at: Moment) -> Bool {
  (none, some(added)) = (was, now) else return true
  before.hosted_in_last_day(added.host_id, at) < max_hosted_per_day
}

fn seat_rules(before: State, after: State, edit tx: saved_state.Tx) {
  host_arranges = tx.keeps_rule(
    "only the host arranges a picnic",
    all_pass(before, after, (was, now) => picnic_rules.only_host_arranges(was, now, tx.user_id)),
  )
  proved require host_arranges

  setup_is_fixed = tx.keeps_rule(
    "the county and the seats are fixed once play has begun",
    all_pass(
      before,
      after,
      (was, now) => picnic_rules.setup_is_fixed_in_play(was, now, tx.user_id, tx.now),
    ),
  )
  proved require setup_is_fixed

  seats_are_chosen = tx.keeps_rule(
    "a person only gets a seat by taking it",
    all_pass(
      before,
      after,
      (was, now) => picnic_rules.people_seat_themselves(was, now, tx.user_id),
    ),
  )
  proved require seats_are_chosen

  rematch_is_tied = tx.keeps_rule(
    "a rematch stays tied to the picnic before it",
    all_pass(before, after, picnic_rules.a_rematch_stays_one),
  )
  proved require rematch_is_tied

  new_link_is_marked = tx.keeps_rule(
    "once its link has changed, a picnic is marked so for good",
    all_pass(before, after, picnic_rules.a_new_link_is_remembered),
  )
  proved require new_link_is_marked
}

// ## Play

fn play_rules(before: State, after: State, edit tx: saved_state.Tx) {
  waits_are_true = tx.keeps_rule(
    "the wait starts afresh with each turn and each departure, and at no other time",
    all_pass(before, after, (was, now) => picnic_rules.waits_are_timed_truly(was, now, tx.now)),
  )
  proved require waits_are_true

  moves_are_in_turn = tx.keeps_rule(
    "each move is legal, is made by the player whose turn it is, and is never taken back",
    all_pass(
      before,
      after,
      (was, now) => picnic_rules.moves_are_made_in_turn(was, now, tx.user_id),
    ),
  )
  proved require moves_are_in_turn

  players_begin_games = tx.keeps_rule(
    "a seated person begins the next game, after the last, with the host's foods shuffled",
    all_pass(
      before,
      after,
      (was, now) => picnic_rules.players_begin_each_game(was, now, tx.user_id),
    ),
  )
  proved require players_begin_games
}

// ## Results

fn results_rules(before: State, after: State, edit tx: saved_state.Tx) {
  scores_are_kept = tx.keeps_rule(
    "a finished picnic keeps its true scores",
    all_pass(before, after, picnic_rules.results_are_true_and_kept),
  )
  proved require scores_are_kept

  past_games_are_kept = tx.keeps_rule(
    "a game that's over keeps its map, its moves, who made them and its scores",
    all_pass(before, after, picnic_rules.games_that_are_over_are_kept),
  )
  proved require past_games_are_kept

  removals_are_own = tx.keeps_rule(
    "a player removes a finished picnic from their own Results alone, and for good",
    all_pass(
      before,
      after,
      (was, now) => picnic_rules.players_remove_only_their_own_results(was, now, tx.user_id),
    ),
  )
  proved require removals_are_own
}

// ## Chat

fn chat_rules(before: State, after: State, edit tx: saved_state.Tx) {
  players_speak = tx.keeps_rule(
    "only a picnic's players speak at it, each in their own name",
    after.remarks.all_changes(before.remarks, (key, was, now) => {
      line = now else return true
      was is none and is_said_by_player(after, key.0, line, tx.user_id)
    }),
  )
  proved require players_speak

  only_full_chats_lose_lines = tx.keeps_rule(
    "while its picnic lasts, a line is only deleted from a full chat",
    all_dropped_lines(before, after, key => chat_is_full(after, key.0)),
  )
  proved require only_full_chats_lose_lines

  // With the rule above, a line is only deleted if it leaves a whole chat of newer ones.
  oldest_lines_go_first = tx.keeps_rule(
    "a chat loses its oldest lines first",
    all_dropped_lines(before, after, key => is_older_than_those_kept(after, key)),
  )
  proved require oldest_lines_go_first

  chats_are_within_limit = tx.keeps_rule(
    "a chat doesn't grow past its limit",
    after.remarks.all_changes(
      before.remarks,
      (key, _, now) => now is none or chat_is_within_limit(before, after, key.0),
    ),
  )
  proved require chats_are_within_limit

  chats_go_with_picnics = tx.keeps_rule(
    "a picnic that's called off leaves no chat behind",
    after.picnics.all_changes(
      before.picnics,
      (id, _, now) => now is not none or chat_is_empty(after, id),
    ),
  )
  proved require chats_go_with_picnics
}

// Whether the key of each line that was deleted from a picnic that's still there passes this test.
fn all_dropped_lines(before: State, after: State, allows: fn((Text, Text)) -> Bool) -> Bool {
  after.remarks.all_changes(before.remarks, (key, _, now) => {
    now is not none or not after.picnics.has(key.0) or allows(key)
  })
}

fn is_said_by_player(after: State, picnic_id: Text, line: Private<Remark>, user_id: Str) -> Bool {
  line.read(private_rows.read_as(picnic_id))?.speaker_id == user_id
    and after.picnics.get(picnic_id)?.seat_of(user_id) is not none
}

fn chat_is_full(after: State, picnic_id: Text) -> Bool {
  after.remarks.count_under(picnic_id) >= max_remarks
}

fn is_older_than_those_kept(after: State, key: (Text, Text)) -> Bool {
  after.remarks.all().under(key.0).limit(1).keys().all(oldest_kept => key < oldest_kept)
}

// A chat that was saved before there was a limit may already be over it.
fn chat_is_within_limit(before: State, after: State, picnic_id: Text) -> Bool {
  after.remarks.count_under(picnic_id) <= max(max_remarks, before.remarks.count_under(picnic_id))
}

fn chat_is_empty(after: State, picnic_id: Text) -> Bool {
  after.remarks.count_under(picnic_id) == 0
}
