// The supervisor's table of second looks, with each result beside the first estimate.
import fields
import extra/data_table { DataTable }
import ../../share/crops { Loss }
import ../../src/look_lists { Look }
import ./figures { LossChip, points_apart }

data LookRow {
  id: Text,
  storm_id: Text,
  storm: Text,
  field: Text,
  status: Text,
  adjuster: Text,
  first: Loss,
  inspector: Text,
  second: Loss?,
  change: Int?,
  is_voided: Bool,
  other_crop: Text?,  // The crop that the second look found, if it isn't the first's.
}

LookRow is fields.Fields

fn LookRow.new(look: Look) -> LookRow {
  LookRow {
    id: "{look.storm_id} {look.square} {look.adjuster.id}",
    storm_id: look.storm_id,
    storm: look.storm,
    field: "{look.square}",
    status: status_of(look.inspector is not none, look.second is not none, look.was_blind),
    adjuster: look.adjuster.name,
    first: look.first.loss,
    inspector: look.inspector?.name else "",
    second: look.second?.loss,
    change: look.second.map(second => second.loss - look.first.loss),
    is_voided: look.is_voided,
    other_crop: if look.second is some(second) and second.crop != look.first.crop {
      Text(second.crop.label)
    } else {
      none
    },
  }
}

table status_of(is_sent: Bool, is_done: Bool, was_blind: Bool) -> Str {
  _     | true  | true  => "Done blind"
  _     | true  | false => "Done"
  true  | false | _     => "Waiting"
  false | false | _     => "Nobody sent"
}

pub view LookTable() {
  live looks = Server.look_lists.all()
  live rows = @looks.map(all => all.map(look => LookRow(look)))
  live columns = [
    data_table.column("field", "Field"),
    data_table.column("storm", "Storm", filter: true),
    data_table.column("status", "Status", filter: true),
    data_table.column("adjuster", "First estimate"),
    data_table.column("inspector", "Second look"),
    data_table.column("change", "Difference"),
  ]

  live table = data_table.table(@rows, row => row.id, @columns)

  <DataTable
    table={@table}
    label="Picked fields"
    empty="No fields are picked. Choose one on a storm's map."
    class="look-table"
  >
    view cell(row, column) {
      match column {
        "field" => <a href="/storms/{row.storm_id}?square={row.field}">{row.field}</a>
        "status" => <span
          class="badge"
          class.success={row.second is not none}
          class.warning={row.inspector.is_empty()}
        >
          {row.status}
        </span>
        "adjuster" => {
          <ByWhom loss={row.first} name={row.adjuster}/>
          if row.is_voided { " " <span class="badge">"Voided"</span> }
        }
        "inspector" => <ByWhom loss={row.second} name={row.inspector}/>
        "change" => {
          if row.change is some(change) { {points_apart(change)} }
          if row.other_crop is some(crop) { ", as {crop.lower_ascii()}" }
        }
        else => "{@table.cell_text(row, column)}"
      }
    }
  </DataTable>
}

view ByWhom(loss: Loss?, name: Str) {
  if loss is some(percent) { <LossChip loss={percent}/> " " }
  {name}
}
