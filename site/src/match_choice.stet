// Whether a picnic will be one game or a match.
import ../../src/hosting
import ../../src/picnics { Details }

// The host chooses, and a guest sees what they've chosen.
pub view MatchChoice(picnic: Details) {
  live is_match = Server.hosting.set_match.pending_for(picnic.id)?.is_match else picnic.is_match

  <section class="card stack">
    if picnic.is_host {
      <div class="segmented" role="group" aria-label="One game or a match">
        for option in [false, true] key label(option) {
          <button
            aria-pressed={option == @is_match}
            on.click={Server.hosting.set_match(picnic.id, option)}
          >
            {label(option)}
          </button>
        }
      </div>
    }
    <MatchNote is_match={@is_match}/>
  </section>
}

pub view MatchNote(is_match: Bool) {
  <p class="match-note" role="status">
    <b>"{label(is_match)}."</b>
    if is_match {
      " There's a game for each seat, so everyone leads one. The highest total wins."
    } else {
      " The host leads, and whoever feeds the most villages wins."
    }
  </p>
}

table label(is_match: Bool) -> Str {
  false => "One game"
  true  => "Match"
}
