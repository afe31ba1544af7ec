// A picnic before it starts, while the host lays out the county and the guests arrive.
import icons { Icon }
import widgets/toasts
import ../../share/county { County, CountySize, Food }
import ../../share/grid { Square }
import ../../src/hosting
import ../../src/picnics { Details }
import ./county_map { ZoomableMap }
import ./food_choice { FoodChoice }
import ./guest_list { GuestList }
import ./match_choice { MatchChoice }
import ./progress
import ./square_picker { SquarePicker }

pub view Gathering(picnic: Details) {
  var food = Food.berries
  var undo_to: County? = none  // The host's own map, while they're trying others in its place.

  // The map is drawn and edited as it will be once the host's changes have arrived, so that what a
  // click does never depends on how fast the network is. A change that fails drops out by itself.
  live new_map = Server.hosting.lay_out.pending.last_where(call => call.args.id == picnic.id)
  live current = {
    var map = copy (@new_map?.args.county else picnic.county)
    for call in Server.hosting.set_village.pending {
      is_replaced = @new_map is some(later) and call.number < later.number
      if call.args.id != picnic.id or is_replaced { continue }

      // The server refuses a square that's outside the county too.
      if map.with_village(call.args.square, call.args.wants) is some(next) { map = next }
    }

    map
  }

  live game = progress.current_game(Details { ..picnic, county: @current })
  live squares = @current.size.area().squares()

  fn toggle_village(square: Square) {
    wants = if @current.villages.get(square) == @food { none } else { some(@food) }
    @undo_to = none
    Server.hosting.set_village(picnic.id, square, wants)
  }

  <ZoomableMap game={@game} names={progress.names(picnic)}>
    if picnic.is_host {
      <SquarePicker
        squares={@squares}
        label="Where to put a village"
        on.pick={toggle_village(value)}
      />
    }
  </ZoomableMap>
  <div class="panel stack">
    <GuestList picnic={picnic}/>
    if picnic.is_host {
      <CountyTools id={picnic.id} current={@current} food={edit @food} undo_to={edit @undo_to}/>
    }
    <MatchChoice picnic={picnic}/>
    if picnic.is_host {
      <button class="primary" on.click={await Server.hosting.start(picnic.id)}>
        "Start the picnic"
      </button>
    } else {
      <p class="alert" role="status">
        "The host is laying out the county, and will start when everyone is here."
      </p>
    }
  </div>
}

view CountyTools(id: Str, current: County, edit food: Food, edit undo_to: County?) {
  // Replacing the map could wipe out a lot of clicking, so it can be undone.
  action replace_map(next: County, notice: Text) {
    restart if running

    previous = copy (@undo_to else current)
    @undo_to = previous
    Server.hosting.lay_out(id, next)
    is_undone = await toasts.show_with_button(notice, "Undo")
    @undo_to = none
    if is_undone { Server.hosting.lay_out(id, previous) }
  }

  fn scatter(size: CountySize) {
    replace_map(county.scattered(size, Random.below(1 << 30)), "New villages scattered")
  }

  <section class="card stack">
    <h2>"The county"</h2>
    <div class="segmented" role="group" aria-label="Size">
      for size in CountySize.all {
        <button
          aria-pressed={size == current.size}
          on.click={if size != current.size { scatter(size) }}
        >
          "{size.side} × {size.side}"
        </button>
      }
    </div>
    <p class="muted">"Pick a food, then click the map to add or remove a village that wants it."</p>
    <FoodChoice chosen={edit @food}>
      view note(wanted) {
        {current.villages.count((_, it) => it == wanted).with_noun("village", "villages")}
      }
    </FoodChoice>
    <div class="row">
      <button class="small" on.click={scatter(current.size)}>
        <Icon name={icons.dices}/>"Scatter again"
      </button>
      <button
        class="small"
        on.click={replace_map(County { size: current.size, villages: Map() }, "Map cleared")}
      >
        <Icon name={icons.eraser}/>"Clear the map"
      </button>
    </div>
  </section>
}
