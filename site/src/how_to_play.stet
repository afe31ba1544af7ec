// The rules, for a player and for a visitor who hasn't signed in.
import router
import ./demo { Demo }
import ./layout { Shell }
import ./sign_in { SignInForm }

view RulesScreen() at "/rules" in Shell {
  <title>"How to play"</title>
  <main class="flow">
    <h1>"How to play"</h1>
    <div class="halves">
      <Rules/>
      <Demo/>
    </div>
  </main>
}

pub view Welcome() {
  <div class="gingham-top welcome">
    <main class="flow">
      <div class="halves">
        <div class="stack">
          <h1>"The County Picnic Blanket"</h1>
          <p class="lead">
            "One tiny blanket, and a county of hungry villages. Each time it's unfolded, everyone's dishes double."
          </p>
          if router.segments().first() == "invitations" {
            <p class="alert">
              "You've been invited to a picnic. Sign in or create an account to take your seat."
            </p>
          }
          <SignInForm/>
        </div>
        <Demo/>
      </div>
      <section>
        <h2>"How to play"</h2>
        <Rules/>
      </section>
    </main>
  </div>
}

view Rules() {
  <ol class="rules">
    <li>
      <b>"Dot the county"</b>
      "The host lays out villages for two to six players. Each village wants berries, cheese, pie or salad."
    </li>
    <li>
      <b>"Set a dish"</b>
      "Each round, you take turns to set one dish of any food on a free square of the blanket. The lead passes on every round."
    </li>
    <li>
      <b>"Last place unfolds"</b>
      "Whoever has the fewest points then picks an edge. In a tie, it's whichever of them set their dish latest."
    </li>
    <li>
      <b>"Every dish is mirrored"</b>
      "Each copy lands as far beyond the fold as its original lies before it, and keeps its owner. Copies are copied too, so early dishes go furthest."
    </li>
    <li>
      <b>"Feed the villages"</b>
      "A dish that's set or copied onto a village that wants it scores one point. A village only ever gets one dish, so the wrong food spoils it for everyone."
    </li>
    <li>
      <b>"Run out of room"</b>
      "Play ends when the blanket can't open without leaving the county. Whoever has fed the most villages wins, and a tie is shared."
    </li>
    <li>
      <b>"Play a match"</b>
      "The host can choose a match, which has a game for each seat, so everyone leads one. When a game is over, anyone can press “Next game”. It starts with an empty blanket and no points, and the host's foods shuffled among the same villages."
    </li>
    <li>
      <b>"Top the table"</b>
      "The highest total wins a match, and then the most games won, counting shared wins. Players who are still level share the place. The table never decides who unfolds: only that game's scores do."
    </li>
  </ol>
}
