// The storm's path as shaded squares, each of which can be chosen. It doesn't use extra/zoomable,
// which takes the arrow keys and would carry the letters and numbers out of view. Nor does it use
// tooltips, which would only repeat a square's panel, for people who have no pointer.
import extra/data_table/cells { Cell }
import ../../share/grid { Square }
import ../../src/maps { MappedField, StormMap }
import ../../src/steps { Step }
import ./figures { shade }
import ./legend { Crew, crew_of, large_step, territory }
import ./map_style { PairIds, Shading }
import ./signs { Sign, SignIcon }

pub fn focus_square(square: Square) { Window.focus("square-{square}") }

// With a `spotlight` on a pair, only their steps are drawn, and the fields away from those fade. A
// map that `is_fitted` has smaller squares, so that all of it shows without scrolling sideways.
pub view MapGrid(
  map: StormMap,
  spotlight: PairIds?,
  shading: Shading,
  is_fitted: Bool,
  chosen: Square?,
  on.choose: Square,
) {
  live fields = Map.of(map.fields, field => (field.square, field))
  live taken = Set.of(map.taken)
  live voided = Set.of(map.voided.map(field => field.square))
  live slips = Set.of(map.slips.map(slip => slip.square))
  live crew = crew_of(map)
  live lit_steps = map.steps.filter(step => is_lit(step, spotlight))
  live lit_squares = Set.of(@lit_steps.flat_map(step => [step.high.square, step.low.square]))
  live steps_at = steps_by_square(@lit_steps)
  live looks = Map.of(map.review?.looks else [], look => (look.square, look.second is not none))
  live corner = Square { row: map.details.rows, column: map.details.columns }

  // Tab stops at just this square, and the arrow keys move on from it.
  var cursor = chosen else Square { row: 1, column: 1 }

  <div class="map-frame" class.fitted={is_fitted}>
    <div
      class="map"
      role="group"
      aria-label="Map of the storm"
      style.--columns={map.details.columns}
      on.keydown={
        move = cells.move_for(event.key, event.ctrl or event.meta, false) else return
        event.prevent_default()
        focus_square(square_after(move, @cursor, @corner))
      }
    >
      <span class="ruler top left"></span>
      for column in 1..=map.details.columns {
        <span class="ruler top" aria-hidden="true">{grid.column_letter(column)}</span>
      }
      for row in 1..=map.details.rows {
        <span class="ruler left" aria-hidden="true">"{row}"</span>
        for column in 1..=map.details.columns {
          square = Square { row, column }
          <div class="plot" class.faded={spotlight is not none and not @lit_squares.has(square)}>
            <MapSquare
              square={square}
              field={@fields.get(square)}
              is_taken={@taken.has(square)}
              crew={if shading is :adjuster { @crew } else { none }}
              aria-pressed={chosen == square}
              tabindex={if within(@cursor, @corner) == square { 0 } else { -1 }}
              autofocus={chosen == square and map.standing is not :reporting}
              on.focus={@cursor = square}
              on.click={on.choose(square)}
            />
            if @voided.has(square) { <CornerSign sign={:voided}/> }
            if @slips.has(square) { <CornerSign sign={:slip}/> }
            if @looks.get(square) is some(is_done) {
              <CornerSign sign={if is_done { :looked_at } else { :picked }}/>
            }
            for step in (@steps_at.get(square) else []) key (step.high.square, step.low.square) {
              <StepMark step={step}/>
            }
          </div>
        }
      }
    </div>
  </div>
}

// With a `crew`, the square has its adjuster's color and initials.
view MapSquare(square: Square, field: MappedField?, is_taken: Bool, crew: Crew?, ...button) {
  live color: HtmlName = match (field, crew) {
    (some(it), some(people)) => territory(people.keys().find(it.adjuster_id) else 0)
    (some(it), none) => shade(it.report.loss)
    (none, _) => "blank"
  }

  <button
    id="square-{square}"
    class="plain square {@color}"
    class.taken={is_taken}
    aria-label={describe(square, field, is_taken)}
    ...
  >
    if field is some(it) {
      <b>"{it.report.loss}"</b>
      <small>
        if crew is none { {it.report.crop.short_label} } else { {initials(it.adjuster)} }
      </small>
    }
  </button>
}

// It's drawn on the east or the south side of the first of its two squares. A screen reader has the
// table of steps instead.
view StepMark(step: Step) {
  <span
    class="step {if step.high.square.row == step.low.square.row { "east" } else { "south" }}"
    class.large={step.points >= large_step}
    aria-hidden="true"
  >
    <span>"{step.points}"</span>
  </span>
}

view CornerSign(sign: Sign) { <SignIcon sign={sign} is_spoken={true} class="corner"/> }

fn is_lit(step: Step, spotlight: PairIds?) -> Bool {
  (one, other) = spotlight else return true
  [step.high, step.low].all(side => side.adjuster_id == one or side.adjuster_id == other)
}

fn steps_by_square(steps: [Step]) -> Map<Square, List<Step>> {
  var by_square = Map<Square, List<Step>>()
  for step in steps {
    first = if step.high.square < step.low.square { step.high.square } else { step.low.square }
    by_square.get_or_insert(first, []).push(step)
  }

  by_square
}

fn initials(name: Str) -> Text {
  words = name.split(' ').list().filter(word => not word.is_empty())
  words[..min(words.size, 3)].map(word => word.first_chars(1)).join("")
}

fn describe(square: Square, field: MappedField?, is_taken: Bool) -> Text {
  match field {
    some(it) => "{square}: {it.report.crop.label}, {it.report.loss}% by {it.adjuster}"
    none => if is_taken { "{square}: taken" } else { "{square}: not reported" }
  }
}

// The cursor can be off the map if it came from the address, or if an empty map has shrunk.
fn within(square: Square, corner: Square) -> Square {
  Square { row: min(square.row, corner.row), column: min(square.column, corner.column) }
}

fn square_after(move: cells.Move, from: Square, corner: Square) -> Square {
  cell = cell_of(within(from, corner)).after(move, cell_of(corner), page: 10)
  Square { row: cell.line + 1, column: cell.column + 1 }
}

fn cell_of(square: Square) -> Cell { Cell { line: square.row - 1, column: square.column - 1 } }
