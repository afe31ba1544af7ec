// Who has come so far, and the ways to bring in more.
import browser
import calls
import icons { Icon }
import widgets/dialog
import widgets/toasts
import ../../share/county { max_players }
import ../../src/guests { Guest }
import ../../src/picnics { Details }

pub view GuestList(picnic: Details) {
  live has_room = picnic.guests.size < max_players

  <section class="card stack">
    <h2>"Guests " <small class="muted">"{picnic.guests.size} of {max_players} seats"</small></h2>
    <ul class="seats" tabindex="-1">
      for guest in picnic.guests {
        <li>
          <SeatName guest={guest} is_me={guest.seat == picnic.my_seat}/>
          if guest.is_host {
            <span class="badge">"Host"</span>
          } else if picnic.is_host {
            <RemoveButton id={picnic.id} guest={guest}/>
          }
        </li>
      }
    </ul>
    if @has_room { <InvitationLink code={picnic.invitation}/> }
    if picnic.is_host {
      <div class="row">
        if @has_room {
          <button on.click={await Server.guests.add_computer(picnic.id)}>
            <Icon name={icons.bot}/>"Add a computer guest"
          </button>
        }
        <NewLinkButton id={picnic.id}/>
      </div>
    }
  </section>
}

// A player's plate and name.
pub view SeatName(guest: Guest, is_me: Bool = false) {
  <span class="plate seat-{guest.seat}"></span>
  <span class="name">
    {guest.name}
    if is_me { <span class="muted">" (you)"</span> }
    if guest.is_computer { <span class="muted">" (computer)"</span> }
  </span>
}

view RemoveButton(id: Str, guest: Guest) {
  live decision = calls.deciding_on(guest)

  <button
    class="ghost icon small"
    aria-label="Remove {guest.name}"
    on.click={
      detail = "The invitation link will change too, so that they can't come straight back."
      if guest.is_computer
          or await dialog.confirm("Remove {guest.name}?", detail: detail, accept: "Remove") {
        await Server.guests.remove(id, @decision.seen)
      }
    }
  >
    <Icon name={icons.x}/>
  </button>
}

view NewLinkButton(id: Str) {
  <button
    on.click={
      await Server.guests.new_link(id)
      toasts.show("The old link no longer works. Everyone keeps their seat.", kind: :success)
    }
  >
    <Icon name={icons.refresh_cw}/>"New link"
  </button>
}

view InvitationLink(code: Str) {
  var origin = ""
  live link = "{@origin}/invitations/{code}"

  // Only the browser knows what address the site has.
  task find_origin { @origin = browser.window.location.origin }

  <div class="input">
    <input aria-label="Invitation link" readonly value={@link}/>
    <button
      class="ghost small"
      on.click={
        if await Clipboard.write(@link) {
          toasts.show("Copied. Send the link to your friends.", kind: :success)
        } else {
          toasts.show(
            "Your browser wouldn't copy it. Select the link and copy it yourself.",
            kind: :warning,
          )
        }
      }
    >
      <Icon name={icons.link}/>"Copy invitation"
    </button>
  </div>
}
