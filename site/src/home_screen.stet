// The first screen, with the user's picnics and a form to host another.
import router
import widgets/relative_time { RelativeTime }
import ../../share/county
import ../../src/hosting
import ../../src/picnics { Details }
import ./county_map { CountyMap }
import ./layout { Shell }
import ./progress
import ./words

view HomeScreen() at "/" in Shell {
  live mine = await Server.picnics.mine()
  live waiting_first =
    @mine.sorted_by(picnic => not progress.is_my_turn(picnic, progress.current_game(picnic)))

  <main class="flow">
    <header>
      <hgroup>
        <h1>"Your picnics"</h1>
        <p>"Host one for your friends, or for a few computer guests."</p>
      </hgroup>
      <HostForm/>
    </header>
    if @mine.is_empty() {
      <p class="empty">
        "The county is hungry. Name a picnic to begin, or open a friend's invitation."
      </p>
    }
    <ul class="picnics">
      for picnic in @waiting_first { <PicnicCard picnic={picnic}/> }
    </ul>
  </main>
}

view HostForm() {
  <form
    class="row"
    on.submit={
      id = await Server.hosting.create(county.scattered(:small, Random.below(1 << 30)), form)
      router.push("/picnics/{id}")
    }
  >
    <div>
      <input name="title" aria-label="Name of the picnic" placeholder="Name your picnic" required/>
    </div>
    <button class="primary">"Host a picnic"</button>
  </form>
}

view PicnicCard(picnic: Details) {
  live game = progress.current_game(picnic)
  live names = progress.names(picnic)
  live is_my_turn = progress.is_my_turn(picnic, @game)

  <li class="card picnic" class.my-turn={@is_my_turn}>
    <div class="thumbnail" aria-hidden="true"><CountyMap game={@game} names={@names}/></div>
    <div class="about">
      <h2><a href="/picnics/{picnic.id}">{picnic.title}</a></h2>
      if picnic.is_match {
        <small class="game-title">
          if picnic.stage is :gathering {
            "Match"
          } else {
            {progress.game_title(picnic, picnic.game_index)}
          }
        </small>
      }
      <p class="status" class.primary={@is_my_turn}>{progress.headline(picnic, @game)}</p>
      <small class="muted">{words.listed(@names)}</small>
      <small class="muted">
        "Last change: " <RelativeTime at={picnic.changed_at} is_past={true}/>
      </small>
    </div>
  </li>
}
