// Fills a storm by calling the server, with no page.
import calls { Seen }
import time
import server/scenarios { TestClient }
import ../../share/crops { Crop, Loss }
import ../../share/grid { Square }
import ../maps
import ../reports { Report }
import ../second_looks
import ../state { Reason, StormName }
import ../storms { StormDetails }
import ../voiding
import ./accounts { signed_in }

// ## Storms

// A storm whose map goes from A1 to F4.
pub fn hail(name: StormName = "Rosetown", date: Str = "2026-07-14") -> StormDetails {
  StormDetails { name, date: time.Date.parse(date) else panic("not a date"), columns: 6, rows: 4 }
}

// Returns the new storm's id.
pub fn open_storm(name: StormName = "Rosetown", date: Str = "2026-07-14") -> Text {
  signed_in("admin").send(Server.storms.open(hail(name, date)))
}

// ## Estimates

pub fn at(label: Str) -> Square { Square.read(label) else panic("not a square") }

pub fn wheat(loss: Loss) -> Report { Report { crop: :wheat, loss } }

// Reports fields that are written as in "A1 wheat 40, B1 oats 5".
pub fn report_fields(adjuster: TestClient, storm_id: Str, fields: Str) {
  for field in fields.split(',') {
    [label, crop, loss] = field.words().list() else panic("not a field")
    report = Report { crop: Crop.from_name(crop) else never, loss: loss.to_int() else never }
    adjuster.send(Server.reports.add(storm_id, at(label), report))
  }
}

// The estimates that this person is shown, written in the same way.
pub fn fields_shown(person: TestClient, storm_id: Str) -> Text {
  fields = person.send(Server.maps.of_storm(storm_id)).fields
  fields.map(it => "{it.square} {it.report.crop.name} {it.report.loss}").join(", ")
}

// The call that makes this adjuster's drafts final, as they are now.
pub fn making_final(adjuster: TestClient, storm_id: Str) -> calls.ExportCall<()> {
  drafts = adjuster.send(Server.maps.of_storm(storm_id)).fields
  Server.reports.make_final(storm_id, Seen.of(drafts.map(field => (field.square, field.report))))
}

pub fn report_as_final(adjuster: TestClient, storm_id: Str, fields: Str) {
  report_fields(adjuster, storm_id, fields)
  adjuster.send(making_final(adjuster, storm_id))
}

// ## Second looks and voiding

// Whose estimate this supervisor sees at this square now.
pub fn seen_at(supervisor: TestClient, storm_id: Str, label: Str) -> Seen<Text> {
  fields = supervisor.send(Server.maps.of_storm(storm_id)).fields
  Seen<Text>.of(fields.first_where(it => it.square == at(label))?.adjuster_id else "")
}

// The call that picks the estimate which this supervisor sees there now.
pub fn pick_call(supervisor: TestClient, storm_id: Str, label: Str) -> calls.ExportCall<()> {
  Server.second_looks.pick(storm_id, at(label), seen_at(supervisor, storm_id, label))
}

pub fn pick_field(supervisor: TestClient, storm_id: Str, label: Str) {
  supervisor.send(pick_call(supervisor, storm_id, label))
}

// Has the supervisor pick a field, and send this person to it. They read the map first, unless
// it's said what they `saw` there.
pub fn send_to(
  supervisor: TestClient,
  inspector_id: Str,
  storm_id: Str,
  label: Str,
  saw: Seen<Text>? = none,
) {
  seen = saw else seen_at(supervisor, storm_id, label)
  supervisor.send(Server.second_looks.pick(storm_id, at(label), seen))
  supervisor.send(Server.second_looks.send(storm_id, at(label), seen, nobody(), inspector_id))
}

// The call that withdraws the look there, from a page that shows this person as sent.
pub fn withdraw_call(
  supervisor: TestClient,
  storm_id: Str,
  label: Str,
  sent_id: Text?,
) -> calls.ExportCall<()> {
  seen = seen_at(supervisor, storm_id, label)
  Server.second_looks.withdraw(storm_id, at(label), seen, Seen.of(sent_id))
}

// Who a supervisor sees has been sent to a field that has only been picked.
pub fn nobody() -> Seen<Text?> { Seen<Text?>.of(none) }

// The call that voids this adjuster's estimate.
pub fn void_call(
  storm_id: Str,
  label: Str,
  adjuster_id: Str,
  reason: Reason = "Wrong square",
) -> calls.ExportCall<()> {
  Server.voiding.void(storm_id, at(label), Seen<Text>.of(adjuster_id), reason)
}
