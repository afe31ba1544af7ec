// What the server saves, and the rules that it follows. Rows are held in memory, and each change is
// synced to a log on disk before the reply is sent.
part access
part computer_turns
part state_rules

import calls
import server/jobs
import server/members
import server/private_rows { Private }
import server/saved_state
import server/store
import ../share/computer
import ../share/history
import ./picnic { Picnic, Player, Remark, RemarkText, max_hosted_per_day, max_remarks }
import ./picnic_rules
import ./roles { Role }

// A form shows the message that follows each `where`.
pub type UserName = Text
  where not it.is_blank() and it.char_count() <= 100, "Enter a name of up to 100 characters."

pub data PicnicIndexes {
  unfinished: store.Index<Text>,             // by player
  finished: store.Index<(Text, Moment)>,     // by player, unless they've removed it, and its end
  hosting: store.Index<Text>,                // by host, while it's unfinished
  hosted: store.Index<(Text, Moment, Int)>,  // by host, by when it ended, and for each game
  invitation: store.Index<Text>,
  rematch_of: store.Index<Text>,
  computer_turn: store.Due,
}

pub PicnicIndexes is store.Indexes<Text, Picnic> {
  fn add_keys(edit self, _id: Text, picnic: Picnic) {
    claim every code: Text {
      @invitation.has(code) == ((old @invitation).has(code) or code == picnic.invitation)
    }

    claim every id: Text {
      @rematch_of.has(id) == ((old @rematch_of).has(id) or picnic.rematch_of == id)
    }

    // A picnic is in someone's Results under the time that it finished, which is its last change.
    claim every user_id: Text, at: Moment {
      @finished.has((user_id, at))
        == ((old @finished).has((user_id, at))
          or (picnic.is_in_results_of(user_id) and at == picnic.changed_at))
    }

    @invitation.add_unique(picnic.invitation)
    if picnic.rematch_of is some(id) { @rematch_of.add_unique(id) }
    if computer_moves_at(picnic) is some(due) { @computer_turn.add(due) }

    finished_at = picnic.finished_at()
    if finished_at is some(end) {
      for game in 0..picnic.game_count() { @hosted.add((picnic.host_id, end, game)) }
    } else {
      @hosting.add(picnic.host_id)
    }

    for seat, player in picnic.players {
      invariant every id: Text, at: Moment {
        @finished.has((id, at))
          == ((old @finished).has((id, at))
            or (picnic.players[..seat].has(:person(id))
              and picnic.is_in_results_of(id)
              and finished_at == at))
      }

      :person(user_id) = player else continue
      match finished_at {
        none => @unfinished.add(user_id)
        some(end) => if not picnic.is_removed_by(user_id) { @finished.add((user_id, end)) }
      }
    }
  }
}

pub type State {
  // By user id. Show these to others, and not email addresses.
  pub names: store.Table<Text, UserName> = store.Table(),
  picnics: store.Table<Text, Picnic, store.InMemory, PicnicIndexes> = store.Table(),  // by id

  // By the picnic's id and then the remark's. The picnic is their owner.
  remarks: store.Table<(Text, Text), Private<Remark>> = store.Table(),
}

pub State is store.Tables

pub const database = saved_state.Database<State>.new()

// Users sign in with an email address that they've shown is theirs. Their session is in a cookie.
pub const store_options: saved_state.Options = saved_state.Options {
  members: members.Options {
    token_transport: :cookie,
    names: :confirmed_emails,
    // So that an admin who leaves can be removed by another. Any admin can then demote or disable
    // the rest.
    top_role: Role.admin.rank(),
  },
}

pub State is saved_state.Stored {
  keeps_members = true
  keeps_jobs = true
  staff_role = Role.staff.rank()  // The lowest rank for an export that takes `Staff`.

  // This runs after every change, whichever mutation, job or sign-up made it. If a rule is broken,
  // nothing is saved. An account's two rules are here, and the rest are in state_rules.stet.
  fn rules(before: State, after: State, edit tx: saved_state.Tx) {
    // A new table won't compile until it's listed here, which is the reminder to give it rules.
    State { names, picnics: _, remarks: _ } = after

    only_own_name = names.all_changes(before.names, (member_id, _, _) => member_id == tx.user_id)
    tx.guard_rule(
      "only staff can set someone else's name",
      only_own_name or tx.role >= Role.staff.rank(),
    )

    within_daily_limit = tx.keeps_rule(
      "a host who has reached the daily limit adds no picnic",
      all_pass(before, after, (was, now) => adds_within_daily_limit(before, was, now, tx.now)),
    )
    proved require within_daily_limit

    seat_rules(before, after, edit tx)
    play_rules(before, after, edit tx)
    results_rules(before, after, edit tx)
    chat_rules(before, after, edit tx)
  }

  // This runs after every change too. A new build also runs it on all the rows, and doesn't start
  // if one fails, as when a saved game no longer replays to its result.
  fn invariants(before: State, after: State, edit checks: saved_state.Checks) {
    host_is_first = checks.keeps_rule(
      "the host has the first seat",
      all_keep(before, after, picnic_rules.host_sits_first),
    )
    proved require host_is_first

    one_seat_each = checks.keeps_rule(
      "nobody has two seats",
      all_keep(before, after, picnic_rules.nobody_sits_twice),
    )
    proved require one_seat_each

    enough_to_play = checks.keeps_rule(
      "a picnic that has started has two players and a village",
      all_keep(before, after, picnic_rules.has_enough_to_play),
    )
    proved require enough_to_play

    stage_is_true = checks.keeps_rule(
      "a picnic is in play until its last game is over, and each game has its true scores",
      all_keep(before, after, picnic_rules.games_are_true),
    )
    proved require stage_is_true
  }
}

// Whether this is true of each new picnic, and is still true of each one that it was true of.
fn all_keep(before: State, after: State, holds: fn(Picnic) -> Bool) -> Bool {
  after.picnics.all_changes(before.picnics, (_, was, now) => {
    picnic = now else return true
    holds(picnic) or (was is some(earlier) and not holds(earlier))
  })
}

// ## Changing rows

// Returns its id.
pub fn State.add_picnic(edit self, edit tx: saved_state.Tx, take picnic: Picnic) -> Text {
  id = tx.new_id()
  @picnics.insert(id, picnic)
  id
}

// Saves the picnic with `changed_at` set to now. During play that restarts the turn's wait and the
// computer's timer, and on a finished picnic it would move its finishing time. So save a change
// that should leave those alone as `remove_from_results` does.
pub fn State.stamp_and_save(edit self, tx: saved_state.Tx, id: Str, take picnic: Picnic) {
  @picnics.put(id, Picnic { ..picnic, changed_at: tx.now })
}

pub fn State.remove_picnic(edit self, id: Str) {
  @picnics.remove(id)
  _ = @remarks.remove_range(:under(id))
}

// This leaves `changed_at` alone, as the other players' Results and the daily limit go by when the
// picnic finished.
pub fn State.remove_from_results(edit self, tx: saved_state.Tx, seated: Seated) {
  was = seated.picnic
  @picnics.put(seated.id, Picnic { ..was, removed_by: was.removed_by + [tx.user_id] })
}

// In a full chat, the new line takes the place of the oldest.
pub fn State.add_remark(edit self, edit tx: saved_state.Tx, seated: Seated, text: RemarkText) {
  lines = @remarks.keys_in(:under(seated.id))
  remark = Private(seated.id, Remark { speaker_id: tx.user_id, text })
  key = (seated.id, tx.new_id())
  @remarks.insert(key, remark)
  if lines.size >= max_remarks {
    // The store promises this, but doesn't tell the prover.
    if key < lines[0] { panic("a new id sorts after earlier ones") }
    @remarks.remove(lines[0])
  }
}
