// What players are offered once a game is over: a match's next game, or else a rematch.
import router
import ../../src/hosting
import ../../src/matches
import ../../src/picnics { Details }
import ./match_table { FirstPlace }

pub view AfterGame(picnic: Details) {
  if picnic.stage is :between_games(_) {
    <NextGame picnic={picnic}/>
  } else {
    <Rematch picnic={picnic}/>
  }
}

view NextGame(picnic: Details) {
  <FirstPlace picnic={picnic}/>
  <button class="primary" on.click={await Server.matches.next_game(picnic.id, picnic.game_index)}>
    "Next game"
  </button>
  <p class="muted">
    "{picnic.guests[picnic.game_index + 1].name} leads it, with the foods shuffled. Anyone can begin it, for everyone."
  </p>
}

view Rematch(picnic: Details) {
  match picnic.rematch {
    some(:closed(reason)) => <p class="muted">{reason}</p>
    some(:removed) => <p class="muted">"You've removed the rematch from your Results."</p>
    none | some(:open | :seated(_)) => <button
      class="primary"
      on.click={
        id = await Server.hosting.play_again(picnic.id)
        router.push("/picnics/{id}")
      }
    >
      if picnic.rematch is none { "Play again" } else { "Join the rematch" }
    </button>
  }
}
