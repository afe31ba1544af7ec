// Going on to a match's next game.
import calls
import server/backend { Tx }
import ./state { State }

// `game_seen` is the game that was on the sender's screen, counting from 0. If someone else has
// begun a later one, the sender has what they asked for, so that's no error.
export mutation next_game(edit db: State, edit tx: Tx, id: Text, game_seen: Int) {
  spec is_due = (old db).saved_picnic(id) is some(was)
    and was.players.has(:person((old tx).user_id))
    and was.stage is :between_games(_)
    and was.game_index() == game_seen

  // Any seated person can begin the next game, which has the same seats and no moves.
  claim if is_due {
    succeeds
      and (old db).saved_picnic(id) is some(was)
      and db.saved_picnic(id) is some(now)
      and now.game_index() == game_seen + 1
      and now.stage is :playing
      and now.moves.is_empty()
      and now.players == was.players
  }

  // A second press, or one from an earlier game's screen, changes nothing.
  claim is_due or identical(db.saved_picnic(id), (old db).saved_picnic(id))
  claim db.changes_only(old db, id)

  picnic = db.seated(tx.user_id, id).picnic
  if game_seen < picnic.game_index() { return }
  if picnic.stage is :finished(_) { fail calls.invalid("This picnic has no more games.") }
  if picnic.stage is not :between_games(_) or game_seen != picnic.game_index() {
    fail calls.invalid("Finish this game first.")
  }

  // A seed from the clock would let a player work out the map in advance.
  db.stamp_and_save(tx, id, picnic.with_next_game(Random.below(Int.max_value())))
}
