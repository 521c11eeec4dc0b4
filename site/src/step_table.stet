// The steps across some fences, as a table.
import fields
import extra/data_table { DataTable }
import ../../share/crops { Loss }
import ../../share/grid { Square }
import ../../share/points { Points }
import ../../src/steps { Side, Step }
import ./figures { LossChip, brief }

data SideCell { field: Square, adjuster: Text, loss: Loss }

data StepRow {
  storm_id: Text,
  storm: Text,
  points: Int,
  slope: Points?,
  left_over: Points?,
  crop: Text,
  high: SideCell,
  low: SideCell,
}

SideCell is fields.Fields
StepRow is fields.Fields

fn SideCell.new(side: Side) -> SideCell {
  SideCell { field: side.square, adjuster: side.adjuster, loss: side.loss }
}

// `on.choose` gets a storm's id and a square.
pub view StepTable(steps: List<Step>, names_storms: Bool = false, on.choose: (Text, Square)) {
  live rows = steps.map(step => StepRow {
    storm_id: step.storm_id,
    storm: step.storm,
    points: step.points,
    slope: step.slope,
    left_over: step.left_over,
    crop: step.crop.label,
    high: SideCell(step.high),
    low: SideCell(step.low),
  })

  live columns = [
    data_table.column("high.adjuster", "Higher side", also_shows: ["high.field"]),
    data_table.column("low.adjuster", "Lower side", cell_class: "lower-side", also_shows: [
      "low.field",
    ]),
    data_table.column("storm", "Storm", filter: names_storms, hidden: not names_storms),
    data_table.column("crop", "Crop", filter: true),
    data_table.column("points", "Step in points"),
    data_table.column("slope", "Slope"),
    data_table.column("left_over", "Left over"),
  ]

  live table =
    data_table.table(@rows, row => "{row.storm_id} {row.high.field} {row.low.field}", @columns)

  <p class="muted slope-explained">
    "Slope is how much the loss was already rising toward the higher side, going by each adjuster's next field back from the fence, and Left over is the step minus that slope."
  </p>
  <DataTable
    table={@table}
    label="Steps"
    empty="No two adjusters share a fence with the same crop on both sides yet."
    class="step-table"
  >
    view cell(row, column) {
      match column {
        "high.adjuster" => <SideOfStep
          side={row.high}
          on.choose={on.choose((row.storm_id, row.high.field))}
        />
        "low.adjuster" => <SideOfStep
          side={row.low}
          on.choose={on.choose((row.storm_id, row.low.field))}
        />
        "slope" => <Checked figure={row.slope}/>
        "left_over" => <Checked figure={row.left_over}/>
        else => "{@table.cell_text(row, column)}"
      }
    }
  </DataTable>
}

view SideOfStep(side: SideCell, on.choose) {
  <LossChip loss={side.loss}/>
  " {side.adjuster}, "
  <button class="link" on.click={on.choose()}>"{side.field}"</button>
}

view Checked(figure: Points?) {
  if figure is some(it) { {brief(it)} } else { <span class="muted">"Not checked"</span> }
}
