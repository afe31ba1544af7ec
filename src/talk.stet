// What the players at a picnic say to each other.
import server/backend { Tx, User }
import ./picnic { RemarkText, max_remarks }
import ./seat_names
import ./state { State }

// `seat` is none if the speaker has left.
pub data Line { key id: Text, speaker: Text, seat: Int?, text: Text }

// The latest lines, starting with the oldest.
export query recent(user: User, db: State, id: Text) -> List<Line> {
  seated = db.seated(user.id, id)
  names = seat_names.current(db, seated.picnic)
  db.latest_remarks(seated, max_remarks).reversed().map(((remark_id, remark)) => {
    seat = seated.picnic.seat_of(remark.speaker_id)
    speaker: Text = match seat {
      some(at) => names[at]
      none => seat_names.of_leaver(db, remark.speaker_id)
    }

    Line { id: remark_id, speaker, seat, text: remark.text }
  })
}

export mutation say(edit db: State, edit tx: Tx, id: Text, text: RemarkText) {
  seated = db.seated(tx.user_id, id)
  db.add_remark(edit tx, seated, text)
}
