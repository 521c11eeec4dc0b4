// The map's fields as a table, to look over, sort and search.
import fields
import extra/data_table { DataTable }
import ../../share/crops { Loss }
import ../../src/maps { MappedField }
import ./figures { LossChip }

data FieldRow { field: Text, crop: Text, loss: Loss, adjuster: Text, note: Text }

FieldRow is fields.Fields

pub view FieldTable(mapped: List<MappedField>, is_only_mine: Bool, on.choose: Text) {
  live rows = mapped.map(field => FieldRow {
    field: "{field.square}",
    crop: field.report.crop.label,
    loss: field.report.loss,
    adjuster: field.adjuster,
    note: field.report.note,
  })

  live columns = [
    data_table.column("field", "Field"),
    data_table.column("crop", "Crop", filter: true),
    data_table.column("loss", "Loss"),
    data_table.column("adjuster", "Adjuster", filter: not is_only_mine, hidden: is_only_mine),
    data_table.column("note", "Note", sortable: false, cell_class: "wrap"),
  ]

  live table = data_table.table(@rows, row => row.field, @columns)

  <DataTable table={@table} label="Fields" empty="No fields to show yet." class="field-table">
    view cell(row, column) {
      match column {
        "field" => <button class="link" on.click={on.choose(row.field)}>{row.field}</button>
        "loss" => <LossChip loss={row.loss}/>
        else => "{@table.cell_text(row, column)}"
      }
    }
  </DataTable>
}
