// One storm: its map, and beside that, the square that's chosen.
import locale
import ../../share/grid { Square }
import ../../src/maps { StormMap }
import ./entries
import ./field_table { FieldTable }
import ./layout { Shell }
import ./legend { Legend, ShadingSwitch }
import ./listings { Listings }
import ./map_style { style_of }
import ./report_forms { MakeFinalButton }
import ./review_panel { ReviewPanel }
import ./square_panel { SquarePanel }
import ./storm_forms { EditStormDialog }
import ./storm_map { MapGrid }

view StormScreen(id: Text, edit square: Square? = none) at "/storms/{id}" in Shell {
  live map = await Server.maps.of_storm(id)
  live is_reporting = @map.standing is :reporting
  live _notices = entries.watch_map(id, @map, @square)
  live style = style_of(@map)
  var is_fitted = false

  // For a table's row, which may be far below the map.
  fn show_square(chosen: Square) {
    storm_map.focus_square(chosen)
    @square = chosen
  }

  // A slow save may finish after the adjuster has moved on to another square.
  fn close_panel(finished: Square) {
    if @square != finished { return }
    storm_map.focus_square(finished)
    @square = none
  }

  <title>{@map.details.name}</title>
  <StormHeader id={id} map={@map} style={@style}/>
  <div class="workspace">
    <div class="stack">
      <MapGrid
        map={@map}
        spotlight={@style.spotlight}
        shading={@style.shading}
        is_fitted={@is_fitted}
        chosen={@square}
        on.choose={@square = value}
      />
      <div class="under-map">
        <Legend map={@map} shading={@style.shading}/>
        <label class="fit">
          <input type="checkbox" role="switch" checked={edit @is_fitted}/> "Zoom out"
        </label>
      </div>
    </div>
    <aside class="card stack" class.chosen={@square is not none}>
      if @square is some(square) {
        <SquarePanel
          key={square}
          storm_id={id}
          map={@map}
          square={square}
          on.close={close_panel(value)}
        />
      } else if @map.review is some(review) {
        <ReviewPanel review={review} style={@style} on.choose={@square = value}/>
      } else if @is_reporting {
        <ReportingHelp/>
      } else {
        <FinishedHelp/>
      }
    </aside>
  </div>
  if @is_reporting {
    <section>
      <h2>"Your drafts"</h2>
      <FieldTable map={@map} on.choose={show_square(value)}/>
    </section>
  } else {
    <Listings storm_id={id} map={@map} on.choose={show_square(value)}/>
  }
}

view StormHeader(id: Text, map: StormMap, style: style_of) {
  live field_count = map.fields.size + map.taken.size
  var is_editing = false

  <header>
    <hgroup>
      <h1>{map.details.name}</h1>
      <p>
        "Hail of {locale.date(map.details.date)} · {@field_count.with_noun("field", "fields")} reported"
      </p>
    </hgroup>
    if map.standing is :reporting {
      <MakeFinalButton storm_id={id} drafts={map.fields} slips={map.slips}/>
    } else {
      <ShadingSwitch style={style}/>
    }
    if map.standing is :supervising {
      <button class="ghost" on.click={@is_editing = true}>"Edit storm"</button>
    }
  </header>
  if @is_editing {
    <EditStormDialog
      id={id}
      details={map.details}
      is_empty={@field_count == 0 and map.voided.is_empty()}
      on.close={@is_editing = false}
    />
  }
}

view ReportingHelp() {
  <h2>"Report your fields"</h2>
  <p>"Choose a square, and enter its crop and loss. Nobody else can see your drafts."</p>
  <p class="muted">"You'll see the neighboring estimates once all of yours are final."</p>
}

view FinishedHelp() {
  <h2>"Your estimates are final"</h2>
  <p>"The map has everyone's final estimates. Choose a square to see more."</p>
  <p class="muted">
    "A blue bar is a fence with the same crop on both sides, and a different adjuster. Its number is the step in loss."
  </p>
}
