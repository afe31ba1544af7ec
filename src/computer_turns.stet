// The server makes the computer guests' moves.
part of state

// This is long enough for people to see each move, and for the blanket to finish opening.
const thinking_time = 1500ms

// Returns none unless it's a computer's turn.
fn computer_moves_at(picnic: Picnic) -> Moment? {
  if not picnic.waits_for_computer() { return none }
  picnic.waiting_since().map(start => start + thinking_time)
}

// Runs until the server stops. What's due is worked out from the rows, so a restart loses no turn.
pub fn play_computer_turns() {
  jobs.when_due(database, db => db.picnics.times(it => it.computer_turn), play_computer_turn)
}

fn play_computer_turn(edit db: State, edit tx: saved_state.Tx, id: Str) {
  // What's saved is the computer's own choice.
  claim (old db).saved_picnic(id) is some(was)
    and was.game() is some(position)
    and computer.choose_move(position) is some(choice)
    and db.saved_picnic(id) is some(now)
    and now.moves == was.moves + [choice]

  picnic = db.picnics.get(id) else panic("a row that's due is there")
  game = picnic.game() else panic("only a game in play is due")
  if not picnic.waits_for_computer() { panic("only a computer's turn is due") }

  move = computer.choose_move(game) else panic("there's always a move")
  if history.after(game, move) is none {
    panic("the computer chose a move that's against the rules")
  }

  db.stamp_and_save(tx, id, picnic.with_move(move))
}
