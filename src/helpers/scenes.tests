// The set-ups that the tests of several features share.
import test_tabs { BrowserTab }
import server/scenarios { TestClient }
import ../../share/grid { Square }
import ../maps
import ../storms { StormDetails }
import ./accounts { invited }
import ./requests { hail, open_storm, report_as_final, report_fields }

// ## One adjuster at work

pub data Drafting { storm: Text, ann: TestClient, tab: BrowserTab }

// Ann has these drafts in Rosetown, and has its map open.
pub fn Drafting.new(drafts: Str? = none) -> Drafting {
  (storm, (ann, _)) = (open_storm(), invited("Ann"))
  if drafts is some(fields) { report_fields(ann, storm, fields) }
  Drafting { storm, tab: ann.open_tab("/storms/{storm}"), ann }
}

// Her estimates, as in "A1 wheat 40 Lodged".
pub fn Drafting.saved(self) -> List<Text> {
  @ann.send(Server.maps.of_storm(@storm)).fields.map(it => {
    Text("{it.square} {it.report.crop.name} {it.report.loss} {it.report.note}".trim())
  })
}

// ## A supervisor and two adjusters

pub data Trio { sue: TestClient, ann: TestClient, bo: TestClient, ann_id: Text, bo_id: Text }

pub fn Trio.new() -> Trio {
  ((sue, _), (ann, ann_id), (bo, bo_id)) =
    (invited("Sue", :supervisor), invited("Ann"), invited("Bo"))
  Trio { sue, ann, bo, ann_id, bo_id }
}

// Opens a storm in which Ann has columns A and B, and Bo has C and D. Returns its id.
pub fn Trio.strips(self, rows: [Text], name: Str = "Rosetown", date: Str = "2026-07-14") -> Text {
  storm =
    @sue.send(Server.storms.open(StormDetails { ..hail(name, date), rows: max(8, rows.size) }))
  report_strips(@ann, @bo, storm, rows)
  storm
}

// The three screens that show Bo and Ann.
pub fn Trio.screens(self, storm: Str) -> List<Text> {
  ["/storms/{storm}", "/pairs", "/pairs/{@ann_id}/{@bo_id}"]
}

// Each row is written as in "10 20 30 40". A loss is of wheat, unless it's written as "canola:5".
pub fn report_strips(
  west: TestClient,
  east: TestClient,
  storm: Str,
  rows: [Text],
  first_row: Int = 1,
) {
  var fields = [List<Text>(), List<Text>()]
  for index, row in rows {
    for column, word in row.words().list() {
      report = if word.has(':') { word.replace(":", " ") } else { "wheat {word}" }
      fields[column / 2].push("{Square { row: first_row + index, column: column + 1 }} {report}")
    }
  }

  report_as_final(west, storm, fields[0].join(", "))
  report_as_final(east, storm, fields[1].join(", "))
}

pub const even_fade: List<Text> = ["10 20 30 40", "10 20 30 40", "10 20 30 40"]
pub const steep_steps: List<Text> = ["10 20 45 55", "20 25 50 60", "30 30 42 42"]
