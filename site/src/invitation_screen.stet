// What an invitation's link opens.
import router
import ../../src/guests
import ./guest_list { SeatName }
import ./layout { Shell }
import ./match_choice { MatchNote }

view InvitationScreen(code: Text) at "/invitations/{code}" in Shell {
  live invitation = await Server.guests.invitation(code)

  <title>"You're invited"</title>
  <main class="flow narrow">
    <div class="card stack gingham-top">
      <hgroup>
        <p>"You're invited to"</p>
        <h1>{@invitation.title}</h1>
      </hgroup>
      <MatchNote is_match={@invitation.is_match}/>
      <ul class="seats">
        for guest in @invitation.guests {
          <li>
            <SeatName guest={guest}/>
            if guest.is_host { <span class="badge">"Host"</span> }
          </li>
        }
      </ul>
      match @invitation.welcome {
        :open => <button
          class="primary"
          on.click={
            id = await Server.guests.accept(code)
            router.replace("/picnics/{id}")
          }
        >
          "Take a seat"
        </button>
        :seated(id) => <a class="button primary" href="/picnics/{id}">"Go to your seat"</a>
        :closed(reason) => <p class="alert warning">{reason}</p>
        :removed => <p class="alert">"You've removed this picnic from your Results."</p>
      }
    </div>
  </main>
}
