// The computer guests that a host can seat. computer_turns.stet makes their moves.
part of guests

const computer_names: List<Text> = [
  "Aunt Mabel", "The Vicar", "Farmer Giles", "Miss Pym", "Major Crumb",
]

// A stand-in for someone who left doesn't count.
pub fn is_computer_guest(player: Player) -> Bool {
  player is :computer(name) and computer_names.has(name)
}

export mutation add_computer(edit db: State, edit tx: Tx, id: Text) {
  picnic = db.being_arranged(tx.user_id, id)
  name = computer_names.first_where(it => not picnic.players.has(:computer(it)))
    else fail calls.invalid(no_seats)
  db.stamp_and_save(tx, id, joined_by(picnic, :computer(name)))
}
