// The host's way to carry on without a guest who has gone away on their turn.
import widgets/dialog
import ../../src/absences
import ../../src/picnics { Details }

pub view GiveSeatButton(picnic: Details) {
  live answer = Server.absences.overdue_seat(picnic.id)
  live overdue_seat = @answer else none

  // A question goes when its button does. This one is only hidden, so that if the guest moves
  // meanwhile, the host's answer is refused with the reason.
  <button
    class="give-seat"
    hidden={@overdue_seat is none}
    on.click={
      seat = @overdue_seat else return
      if await dialog.confirm(
        "{offer(picnic, seat)}?",
        detail: "It will be just as if they had left. They can't come back, and get no result.",
        accept: "Give it away",
        is_destructive: true,
      ) {
        await Server.absences.give_seat(picnic.id, seat)
      }
    }
  >
    if @overdue_seat is some(seat) { {offer(picnic, seat)} }
  </button>
}

fn offer(picnic: Details, seat: Int) -> Text {
  "Give {picnic.guests[seat].name}'s seat to the computer"
}
