// An entry is what someone has put in a field's form. entries.stet says what becomes of one.
import editing { Draft }
import ../../share/grid { Square }
import ../../src/reports { Report }

pub data Entry { key place: Place, storm: Text, typed: Typed, origin: Origin }

// What a form is for.
pub data Place { storm_id: Text, square: Square, is_second_look: Bool = false }

// Where an entry was made: in one of this page's forms, which are numbered as they open, or on an
// earlier page, such as a tab that was closed.
pub type Origin = form(number: Int) | earlier_page

// What a form shows, whether or not it's valid.
pub data Typed { crop: Text = "", loss: Text = "", note: Text = "" }

pub fn Typed.of(report: Report) -> Typed {
  Typed { crop: report.crop.label, loss: "{report.loss}", note: report.note }
}

pub fn Typed.in_form(draft: Draft<Report>) -> Typed {
  if draft.value() is some(report) { return Typed.of(report) }
  Typed {
    crop: draft.crop.value()?.label else "",
    loss: draft.loss.text(),
    note: draft.note.text(),
  }
}

// A form's labels. Stet names the parts of a kept entry by these and by nothing else, so the form
// and kept_entries.stet have to agree on them.
pub const crop_label = "Crop"
pub const loss_label = "Loss (%)"
pub const note_label = "Note"
