// The map's fields as a table, to look over, sort, search and download.
import browser
import csv
import fields
import icons { Icon }
import extra/data_table { DataTable }
import ../../share/crops { Loss }
import ../../share/grid { Square }
import ../../src/maps { StormMap }
import ./figures { LossChip }

data FieldRow { field: Square, crop: Text, loss: Loss, adjuster: Text, note: Text }

FieldRow is fields.Fields

pub view FieldTable(map: StormMap, on.choose: Square) {
  live is_only_mine = map.standing is :reporting
  live slips = Set.of(map.slips.map(slip => slip.square))
  live rows = map.fields.map(field => FieldRow {
    field: field.square,
    crop: field.report.crop.label,
    loss: field.report.loss,
    adjuster: field.adjuster,
    note: field.report.note,
  })

  live columns = [
    data_table.column("field", "Field"),
    data_table.column("crop", "Crop", filter: true),
    data_table.column("loss", "Loss"),
    data_table.column("adjuster", "Adjuster", filter: not @is_only_mine, hidden: @is_only_mine),
    data_table.column("note", "Note", sortable: false, cell_class: "wrap"),
  ]

  live table = data_table.table(@rows, row => "{row.field}", @columns)

  <DataTable table={@table} label="Fields" empty="No fields to show yet." class="field-table">
    view buttons() {
      <button
        disabled={@rows.is_empty()}
        on.click={download(@table.matching_rows(), "{map.details.name} {map.details.date}.csv")}
      >
        <Icon name={icons.download}/>
        "Download"
      </button>
    }
    view cell(row, column) {
      match column {
        "field" => {
          <button class="link" on.click={on.choose(row.field)}>"{row.field}"</button>
          if @slips.has(row.field) { " " <span class="badge warning">"Check this one"</span> }
        }
        "loss" => <LossChip loss={row.loss}/>
        else => "{@table.cell_text(row, column)}"
      }
    }
  </DataTable>
}

fn download(rows: [FieldRow], file_name: Str) {
  // A field's name is never a formula, and as :words, E1 would be marked as if it were a number.
  var sheet = csv.Writer.for_people(',', [:general, :words, :general, :words, :words])
  sheet.write_row(["Field", "Crop", "Loss (%)", "Adjuster", "Note"])
  for row in rows {
    sheet.write_row(["{row.field}", row.crop, "{row.loss}", row.adjuster, row.note])
  }

  // Without the byte-order mark, Excel garbles accented letters.
  Files.download(File(["\u{feff}{sheet.take_text()}"], file_name))
}
