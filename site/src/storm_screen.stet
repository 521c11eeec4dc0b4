// One storm: its map, and beside that, the square that's chosen.
import locale
import ../../share/grid { Square }
import ../../src/maps { StormMap }
import ./field_table { FieldTable }
import ./layout { Shell }
import ./report_forms { MakeFinalButton }
import ./square_panel { SquarePanel }
import ./storm_map { Legend, MapGrid }

view StormScreen(id: Text, edit square: Square? = none) at "/storms/{id}" in Shell {
  live map = await Server.maps.of_storm(id)
  live is_reporting = @map.standing is :reporting

  // For a table's row, which may be far below the map.
  fn show_square(label: Str) {
    chosen = Square.read(label) else return
    storm_map.focus_square(chosen)
    @square = chosen
  }

  fn close_panel() {
    if @square is some(square) { storm_map.focus_square(square) }
    @square = none
  }

  <title>{@map.details.name}</title>
  <header>
    <hgroup>
      <h1>{@map.details.name}</h1>
      <p>"Hail of {locale.date(@map.details.date)}"</p>
    </hgroup>
    if @is_reporting { <MakeFinalButton storm_id={id} drafts={@map.fields}/> }
  </header>
  <div class="workspace">
    <div class="stack">
      <MapGrid map={@map} chosen={@square} on.choose={@square = value}/>
      <Legend map={@map}/>
    </div>
    <aside class="card stack" class.chosen={@square is not none}>
      if @square is some(square) {
        <SquarePanel
          key={square}
          storm_id={id}
          map={@map}
          square={square}
          on.close={close_panel()}
        />
      } else {
        <Guidance map={@map}/>
      }
    </aside>
  </div>
  <section>
    <h2>
      if @is_reporting { "Your drafts" } else { "Fields" }
    </h2>
    <FieldTable mapped={@map.fields} is_only_mine={@is_reporting} on.choose={show_square(value)}/>
  </section>
}

view Guidance(map: StormMap) {
  match map.standing {
    :reporting => {
      <h2>"Report your fields"</h2>
      <p>"Choose a square, and enter its crop and loss. Nobody else can see your drafts."</p>
      <p class="muted">"You'll see the neighboring estimates once all of yours are final."</p>
    }
    :finished => {
      <h2>"Your estimates are final"</h2>
      <p>"The map has everyone's final estimates. Choose a square to see more."</p>
    }
    :supervising => {
      <h2>"The crew's estimates"</h2>
      <p>"Each adjuster's fields appear once they've made them final. Choose one to see more."</p>
    }
  }
}
