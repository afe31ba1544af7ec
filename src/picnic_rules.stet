// The rules for a saved picnic. state.stet and state_rules.stet ask these about every change,
// whatever made it. In a rule about a change, `before` is none for a picnic that's being added, and
// `after` for one that's being removed.
//
// Each rule has its own numbers, and reads `changed_at` for itself. If it used the code's ten
// minutes or `Picnic.waiting_since`, one slip would change both.
import ../share/county { PlayerCount, min_players }
import ../share/history
import ./picnic { PastGame, Picnic, Player }

// ## What's true of every picnic

pub fn host_sits_first(picnic: Picnic) -> Bool {
  picnic.players.first() == Player.person(picnic.host_id)
}

pub fn nobody_sits_twice(picnic: Picnic) -> Bool {
  picnic.players.all(
    player => player is :computer(_) or picnic.players.count(it => it == player) == 1
  )
}

pub fn has_enough_to_play(picnic: Picnic) -> Bool {
  picnic.stage is :gathering
    or (picnic.players.size >= min_players and picnic.county.villages.size > 0)
}

pub fn stage_fits_game(picnic: Picnic) -> Bool {
  match picnic.stage {
    :gathering => picnic.moves.is_empty() and picnic.earlier_games.is_empty()
    :playing => picnic.game_index() < picnic.game_count()
      and picnic.game() is some(game)
      and game.turn() is not :over
    :between_games(scores) =>
      picnic.game_index() + 1 < picnic.game_count() and ended_with(picnic, scores)
    :finished(scores) =>
      picnic.game_index() + 1 == picnic.game_count() and ended_with(picnic, scores)
  }
}

fn ended_with(picnic: Picnic, scores: [Int]) -> Bool {
  picnic.game() is some(game) and game.turn() is :over and scores == game.scores()
}

// The stage fits the latest game, and each earlier one was played out with its own seat leading.
pub fn games_are_true(picnic: Picnic) -> Bool {
  stage_fits_game(picnic) and every lead in 0..picnic.earlier_games.size {
    replays_to_its_scores(picnic.earlier_games[lead], picnic.players.size, lead)
  }
}

fn replays_to_its_scores(past: PastGame, seat_count: Int, lead: Size) -> Bool {
  PlayerCount.of(seat_count) is some(count)
    and history.replay(past.county, count, lead, past.moves) is some(game)
    and game.turn() is :over
    and past.scores == game.scores()
}

// A finished match has as many games as seats, each seat sets the first dish in its own, and the
// scores that are kept are those that the games were played to.
pub proof fn each_seat_leads_one_game(picnic: Picnic, count: PlayerCount) {
  require games_are_true(picnic) and picnic.players.size == count
  require picnic.is_match and picnic.stage is :finished(_)
  claim picnic.games_over().size == count
  claim every seat, past in picnic.games_over() {
    history.position(past.county, count, seat, [])?.seat_to_move() == seat
      and history.position(past.county, count, seat, past.moves) is some(game)
      and game.turn() is :over
      and past.scores == game.scores()
  }
}

// ## Hosting and seats

pub fn only_host_arranges(before: Picnic?, after: Picnic?, user_id: Str) -> Bool {
  was = before else return after is none or after?.host_id == user_id
  now = after else return was.host_id == user_id
  if now.host_id != was.host_id { return false }
  if was.host_id == user_id { return true }
  if now.is_match != was.is_match { return false }

  // Who else can take a seat depends on the invitation, and on which picnic this is a rematch of.
  if now.title != was.title
      or now.invitation != was.invitation
      or now.has_new_link != was.has_new_link
      or now.rematch_of != was.rematch_of {
    return false
  }

  // After the start, `setup_is_fixed_in_play` covers the county and the seats.
  was.stage is not :gathering
    or (now.stage is :gathering
      and now.county == was.county
      and only_comes_or_goes(:person(user_id), was.players, now.players))
}

// All that a guest can do before the start is to take the next seat, or give up their own.
fn only_comes_or_goes(guest: Player, before: [Player], after: [Player]) -> Bool {
  if after == before { return true }
  if before.has(guest) {
    after == before.filter(it => it != guest)
  } else {
    after == before + [guest]
  }
}

// During play, a seat can only go to the computer. `players_begin_each_game` covers the county of a
// new game.
pub fn setup_is_fixed_in_play(before: Picnic?, after: Picnic?, user_id: Str, at: Moment) -> Bool {
  (some(was), some(now)) = (before, after) else return true
  if was.stage is :gathering { return true }
  now.stage is not :gathering
    and now.is_match == was.is_match
    and (now.county == was.county or now.game_index() != was.game_index())
    and now.players.size == was.players.size
    and every seat in 0..was.players.size {
      now.players[seat] == was.players[seat]
        or (now.players[seat] is :computer(_) and may_give_up(was, seat, user_id, at))
    }
}

// A seat is given up by whoever has it, or by the host once its turn has waited ten minutes.
// `host_sits_first` keeps the host in theirs.
fn may_give_up(picnic: Picnic, seat: Int, user_id: Str, at: Moment) -> Bool {
  wait_began_at = picnic.changed_at
  picnic.players[seat] == :person(user_id)
    or (user_id == picnic.host_id
      and picnic.players[seat] is :person(_)
      and picnic.game()?.seat_to_move() == seat
      and at - wait_began_at >= 10m)
}

// Not even the host can seat another person, who would have a game and a result that they never
// asked for.
pub fn people_seat_themselves(before: Picnic?, after: Picnic?, user_id: Str) -> Bool {
  now = after else return true
  now.players.all(player => {
    player is :computer(_)
      or player == :person(user_id)
      or (before is some(was) and was.players.has(player))
  })
}

// A picnic's rematch is found by `rematch_of`, which no two picnics share. So as long as that never
// changes, there's no second rematch until the first is called off.
pub fn a_rematch_stays_one(before: Picnic?, after: Picnic?) -> Bool {
  (some(was), some(now)) = (before, after) else return true
  now.rematch_of == was.rematch_of
}

// This is what keeps the earlier picnic's players out of a rematch whose link has changed.
pub fn a_new_link_is_remembered(before: Picnic?, after: Picnic?) -> Bool {
  (some(was), some(now)) = (before, after) else return true
  now.has_new_link or (not was.has_new_link and now.invitation == was.invitation)
}

// ## Play

// The wait starts afresh with each turn and whenever a seat is given up, and at no other time.
pub fn waits_are_timed_truly(before: Picnic?, after: Picnic?, at: Moment) -> Bool {
  (some(was), some(now)) = (before, after) else return true
  is_same_wait = was.stage is :playing and now.moves == was.moves and now.players == was.players
  wait_began_at = if is_same_wait { was.changed_at } else { at }
  now.stage is not :playing or now.changed_at == wait_began_at
}

// A change adds at most one move, which is legal, and is made by the player whose turn it is.
pub fn moves_are_made_in_turn(before: Picnic?, after: Picnic?, user_id: Str) -> Bool {
  now = after else return true
  was = before else return now.moves.is_empty()
  if now.game_index() != was.game_index() { return now.moves.is_empty() }
  if now.moves == was.moves { return true }

  (some(game), some(move)) = (was.game(), now.moves.last()) else return false
  seat = game.seat_to_move() else return false
  now.moves == was.moves + [move]
    and history.after(game, move) is not none
    and was.players.get(seat) is some(player)
    and moves_for(user_id, player)
}

// The server itself moves for the computer, and has no user id.
fn moves_for(user_id: Str, player: Player) -> Bool {
  match player {
    :person(id) => user_id == id
    :computer(_) => user_id.is_empty()
  }
}

// Only a seated person begins a match's next game, once the last is over, on the host's own
// squares.
pub fn players_begin_each_game(before: Picnic?, after: Picnic?, user_id: Str) -> Bool {
  now = after else return true
  was = before else return now.game_index() == 0
  now.game_index() == was.game_index()
    or (now.game_index() == was.game_index() + 1
      and was.stage is :between_games(_)
      and was.players.has(:person(user_id))
      and now.county.is_rearrangement_of(was.county))
}

// ## Results

pub fn results_are_true_and_kept(before: Picnic?, after: Picnic?) -> Bool {
  if before is some(was) and was.stage is :finished(_) {
    return after is some(kept) and kept.stage == was.stage and kept.players == was.players
  }

  now = after else return true
  now.stage is not :finished(_) or stage_fits_game(now)
}

// The games that are over stay as they were, and one that ends is credited to whoever is seated.
pub fn games_that_are_over_are_kept(before: Picnic?, after: Picnic?) -> Bool {
  (some(was), some(now)) = (before, after) else return true
  now.games_over() == was.games_over()
    or (now.ended_game() is some(ended)
      and ended.players == was.players
      and now.games_over() == was.games_over() + [ended])
}

// A player adds only their own name, once the picnic has finished, and no name is ever taken off.
// Nothing else changes with it, not even its finishing time.
pub fn players_remove_only_their_own_results(
  before: Picnic?,
  after: Picnic?,
  user_id: Str,
) -> Bool {
  now = after else return true
  was = before else return now.removed_by.is_empty()
  now.removed_by == was.removed_by
    or (was.stage is :finished(_)
      and was.players.has(:person(user_id))
      and now == Picnic { ..was, removed_by: was.removed_by + [user_id] })
}

// Whatever change the rules let through, nobody loses a result to someone else, or gets back one
// that they removed.
pub proof fn results_only_go_by_choice(was: Picnic, after: Picnic?, user_id: Str, player_id: Str) {
  require results_are_true_and_kept(was, after)
  require players_remove_only_their_own_results(was, after, user_id)
  claim if was.is_in_results_of(player_id) and player_id != user_id {
    after is some(now) and now.is_in_results_of(player_id)
  }

  claim if was.is_removed_by(player_id) { after is some(now) and now.is_removed_by(player_id) }
}
