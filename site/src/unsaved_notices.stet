// The notices of entries that weren't saved, which are above every screen, with the latest first.
// They aren't toasts, since ones that stay would cover a field's form on a phone.
import drafts
import ./entries
import ./field_entry { Entry }

pub view UnsavedNotices() {
  <div class="unsaved" role="alert">
    for entry in entries.unsaved.reversed() {
      <div class="alert warning">
        <p>{describe(entry)}</p>
        <button
          class="small"
          aria-label="Dismiss {entry.place.square}, {entry.storm}"
          on.click={entries.dismiss(entry.place)}
        >
          "Dismiss"
        </button>
      </div>
    }
  </div>

  // While this is drawn, Stet doesn't quote those entries too, in words that name no field.
  <div hidden><drafts.UnsavedDrafts/></div>
}

fn describe(entry: Entry) -> Text {
  Entry { place, storm, typed, .. } = entry
  whose = if place.is_second_look { "Your second look at " } else { "" }
  loss = if typed.loss.is_blank() { Text("with no loss") } else { "at {typed.loss}" }
  figures = "{typed.crop.lower_ascii()} {loss}"
  note = if typed.note.is_blank() { Text("") } else { " Its note was “{typed.note}”." }
  "{whose}{storm}'s {place.square}, {figures.trim()}, wasn't saved.{note}"
}
