// A player's finished picnics, and their record against each rival.
import locale
import extra/data_table
import ../../src/results { Outing, Rival }
import ./layout { Shell }

view ResultsScreen() at "/results" in Shell {
  live mine = await Server.results.mine()
  live outings = @mine.outings

  <title>"Your results"</title>
  <main class="flow">
    <h1>"Your results"</h1>
    if @outings.map(outing => outing.best).max() is some(best) {
      <dl class="stats">
        <div><dt>"Picnics"</dt><dd>"{@outings.size}"</dd></div>
        <div><dt>"Wins"</dt><dd>"{@outings.count(outing => outing.place == 1)}"</dd></div>
        <div><dt>"Villages fed"</dt><dd>"{@outings.sum(outing => outing.fed)}"</dd></div>
        <div><dt>"Best score"</dt><dd>"{best}"</dd></div>
      </dl>
      <Outings outings={@outings}/>
      <Rivals rivals={@mine.rivals}/>
    } else {
      <p class="empty">"Finish a picnic, and it will be remembered here."</p>
    }
  </main>
}

view Outings(outings: List<Outing>) {
  live columns = [
    data_table.column("title", "Picnic"),
    data_table.column("ended_at", "Finished"),
    data_table.column("place", "Place"),
    data_table.column("fed", "Villages fed"),
  ]
  live table = data_table.table(outings, outing => outing.id, @columns, default_sort: "-ended_at")

  <section class="outings">
    <h2>"Picnics"</h2>
    <data_table.Table table={@table} label="Finished picnics">
      view cell(outing, field) {
        match field {
          "title" => {
            <a class="row-link" href="/picnics/{outing.id}">{outing.title}</a>
            if outing.is_match { " " <span class="badge">"Match"</span> }
          }
          "ended_at" => "{locale.date_time(outing.ended_at)}"
          "place" => "{outing.place} of {outing.players}"
          else => "{@table.cell_text(outing, field)}"
        }
      }
    </data_table.Table>
    if outings.size > 10 { <data_table.Footer table={@table}/> }
  </section>
}

view Rivals(rivals: List<Rival>) {
  live columns = [
    data_table.column("name", "Rival"),
    data_table.column("ahead", "You beat them"),
    data_table.column("level", "Level"),
    data_table.column("behind", "They beat you"),
  ]
  live table = data_table.table(rivals, rival => "{rival.id}", @columns, default_sort: "name")

  <section class="rivals">
    <h2>"Rivals"</h2>
    <data_table.Table table={@table} label="Rivals"/>
    if rivals.size > 10 { <data_table.Footer table={@table}/> }
  </section>
}
