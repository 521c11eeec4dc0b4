// The set-ups that the tests of several features share.
import server/scenarios { TestClient }
import ../../share/grid { Square }
import ../storms { StormDetails }
import ./accounts { invited }
import ./requests { hail, report_as_final }

pub data Strips { sue: TestClient, ann: TestClient, bo: TestClient, ann_id: Text, bo_id: Text }

pub fn Strips.new() -> Strips {
  ((sue, _), (ann, ann_id), (bo, bo_id)) =
    (invited("Sue", :supervisor), invited("Ann"), invited("Bo"))
  Strips { sue, ann, bo, ann_id, bo_id }
}

// Opens a storm in which Ann has columns A and B, and Bo has C and D. Returns its id.
pub fn Strips.storm(self, rows: [Text], name: Str = "Rosetown", date: Str = "2026-07-14") -> Text {
  storm =
    @sue.send(Server.storms.open(StormDetails { ..hail(name, date), rows: max(8, rows.size) }))
  report_strips(@ann, @bo, storm, rows)
  storm
}

// The three screens that show Bo and Ann.
pub fn Strips.screens(self, storm: Str) -> List<Text> {
  ["/storms/{storm}", "/pairs", "/pairs/{@ann_id}/{@bo_id}"]
}

// Each row is written as in "10 20 30 40". A loss is of wheat, unless it's written as "canola:5".
pub fn report_strips(
  west: TestClient,
  east: TestClient,
  storm: Str,
  rows: [Text],
  first_row: Int = 1,
) {
  var fields = [List<Text>(), List<Text>()]
  for index, row in rows {
    for column, word in row.words().list() {
      report = if word.has(':') { word.replace(":", " ") } else { "wheat {word}" }
      fields[column / 2].push("{Square { row: first_row + index, column: column + 1 }} {report}")
    }
  }

  report_as_final(west, storm, fields[0].join(", "))
  report_as_final(east, storm, fields[1].join(", "))
}

pub const even_fade: List<Text> = ["10 20 30 40", "10 20 30 40", "10 20 30 40"]
pub const steep_steps: List<Text> = ["10 20 45 55", "20 25 50 60", "30 30 42 42"]
