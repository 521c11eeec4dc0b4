// The storm's path as shaded squares, each of which can be chosen.
import extra/data_table/cells { Cell }
import ../../share/grid { Square }
import ../../src/maps { MappedField, StormMap }
import ./figures { shade }

pub fn focus_square(square: Square) { Window.focus("square-{square}") }

pub view MapGrid(map: StormMap, chosen: Square?, on.choose: Square) {
  live fields = Map.of(map.fields, field => (field.square, field))
  live taken = Set.of(map.taken)
  live corner = Square { row: map.details.rows, column: map.details.columns }

  // Tab stops at just this square, and the arrow keys move on from it.
  var cursor = chosen else Square { row: 1, column: 1 }

  <div class="map-frame">
    <div
      class="map"
      role="group"
      aria-label="Map of the storm"
      style.--columns={map.details.columns}
      on.keydown={
        move = cells.move_for(event.key, event.ctrl or event.meta, false) else return
        event.prevent_default()
        focus_square(square_after(move, @cursor, @corner))
      }
    >
      <span></span>
      for column in 1..=map.details.columns {
        <span class="ruler" aria-hidden="true">{grid.column_letter(column)}</span>
      }
      for row in 1..=map.details.rows {
        <span class="ruler" aria-hidden="true">"{row}"</span>
        for column in 1..=map.details.columns {
          square = Square { row, column }
          <MapSquare
            square={square}
            field={@fields.get(square)}
            is_taken={@taken.has(square)}
            aria-pressed={chosen == square}
            tabindex={if within(@cursor, @corner) == square { 0 } else { -1 }}
            on.focus={@cursor = square}
            on.click={on.choose(square)}
          />
        }
      }
    </div>
  </div>
}

view MapSquare(square: Square, field: MappedField?, is_taken: Bool, ...button) {
  <div class="plot">
    <button
      id="square-{square}"
      class="plain square {if field is some(it) { shade(it.report.loss) } else { "blank" }}"
      class.taken={is_taken}
      aria-label={describe(square, field, is_taken)}
      ...
    >
      if field is some(it) {
        <b>"{it.report.loss}"</b>
        <small>{it.report.crop.short_label}</small>
      }
    </button>
  </div>
}

fn describe(square: Square, field: MappedField?, is_taken: Bool) -> Text {
  match field {
    some(it) => "{square}: {it.report.crop.label}, {it.report.loss}% by {it.adjuster}"
    none => if is_taken { "{square}: taken" } else { "{square}: not reported" }
  }
}

// The cursor can be off the map if it came from the address, or if an empty map has shrunk.
fn within(square: Square, corner: Square) -> Square {
  Square { row: min(square.row, corner.row), column: min(square.column, corner.column) }
}

fn square_after(move: cells.Move, from: Square, corner: Square) -> Square {
  cell = cell_of(within(from, corner)).after(move, cell_of(corner), page: 10)
  Square { row: cell.line + 1, column: cell.column + 1 }
}

fn cell_of(square: Square) -> Cell { Cell { line: square.row - 1, column: square.column - 1 } }

pub view Legend(map: StormMap) {
  <div class="legend">
    <span class="key">
      "Loss 0%"
      <span class="scale">
        for tens in 0..=10 { <i class={shade(tens * 10)}></i> }
      </span>
      "100%"
    </span>
    if not map.taken.is_empty() {
      <span class="key"><i class="swatch taken"></i>"Taken, and hidden from you"</span>
    }
  </div>
}
