// A picnic's chat.
import icons { Icon }
import ../../src/talk

pub view SmallTalk(id: Str) {
  live lines = Server.talk.recent(id)
  var sent_count = 0

  <section class="card stack talk">
    <h2>"Small talk"</h2>
    <div class="lines" role="log" aria-label="What's been said" follow={@sent_count}>
      if @lines is some(lines) {
        if lines.is_empty() { <span class="muted">"Nobody has said anything yet."</span> }
        for line in lines {
          <p>
            if line.seat is some(seat) { <span class="plate seat-{seat}"></span> }
            <b>{line.speaker}</b>": {line.text}"
          </p>
        }
      }
    </div>
    <form
      class="row"
      on.submit={
        await Server.talk.say(id, form)
        form.reset()
        @sent_count += 1
      }
    >
      <div>
        <input
          name="text"
          aria-label="Say something"
          placeholder="Lovely weather for it…"
          autocomplete="off"
          required
        />
      </div>
      <button class="icon" aria-label="Send"><Icon name={icons.send}/></button>
    </form>
  </section>
}
