// A player's finished picnics, and their record against each rival.
import locale
import extra/data_table
import widgets/dialog
import ../../src/results { Outing, Rival }
import ./layout { Shell }

view ResultsScreen() at "/results" in Shell {
  live mine = await Server.results.mine()
  live outings = @mine.outings

  <title>"Your results"</title>
  <main class="flow">
    <h1>"Your results"</h1>
    if @outings.map(outing => outing.best).max() is some(best) {
      <dl class="stats">
        <div><dt>"Picnics"</dt><dd>"{@outings.size}"</dd></div>
        <div><dt>"Wins"</dt><dd>"{@outings.count(outing => outing.place == 1)}"</dd></div>
        <div><dt>"Villages fed"</dt><dd>"{@outings.sum(outing => outing.fed)}"</dd></div>
        <div><dt>"Best score"</dt><dd>"{best}"</dd></div>
      </dl>
      <Outings outings={@outings}/>
      <Rivals rivals={@mine.rivals}/>
    } else {
      <p class="empty">"Finish a picnic, and it will be remembered here."</p>
    }
  </main>
}

view Outings(outings: List<Outing>) {
  live columns = [
    data_table.column("title", "Picnic"),
    data_table.column("ended_at", "Finished"),
    data_table.column("place", "Place"),
    data_table.column("fed", "Villages fed"),
    data_table.actions_column("Remove", width: 96),
  ]
  live table = data_table.table(outings, outing => outing.id, @columns, default_sort: "-ended_at")

  <section class="outings" tabindex="-1">
    <h2>"Picnics"</h2>
    <data_table.Table table={@table} label="Finished picnics">
      view cell(outing, field) {
        match field {
          "title" => {
            <a class="row-link" href="/picnics/{outing.id}">{outing.title}</a>
            if outing.is_match { " " <span class="badge">"Match"</span> }
          }
          "ended_at" => "{locale.date_time(outing.ended_at)}"
          "place" => "{outing.place} of {outing.players}"
          "actions" => <RemoveButton outing={outing}/>
          else => "{@table.cell_text(outing, field)}"
        }
      }
    </data_table.Table>
    if outings.size > 10 { <data_table.Footer table={@table}/> }
  </section>
}

// A rematch has the same title as the picnic before it, so the question gives the time too.
view RemoveButton(outing: Outing) {
  <button
    class="small"
    aria-label="Remove {outing.title}"
    on.click={
      detail = "It finished on {locale.date_time(outing.ended_at)}. You won't be able to open it "
        + "again, or get it back. Anyone else who played keeps it."
      if await dialog.confirm(
        "Remove “{outing.title}” from your results?",
        detail: detail,
        accept: "Remove it",
        is_destructive: true,
      ) {
        await Server.results.remove(outing.id)
      }
    }
  >
    "Remove"
  </button>
}

view Rivals(rivals: List<Rival>) {
  live columns = [
    data_table.column("name", "Rival"),
    data_table.column("ahead", "You beat them"),
    data_table.column("level", "Level"),
    data_table.column("behind", "They beat you"),
  ]
  live table = data_table.table(rivals, rival => "{rival.id}", @columns, default_sort: "name")

  <section class="rivals">
    <h2>"Rivals"</h2>
    <data_table.Table table={@table} label="Rivals"/>
    if rivals.size > 10 { <data_table.Footer table={@table}/> }
  </section>
}
