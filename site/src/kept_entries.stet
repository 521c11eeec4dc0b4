// The device's copies of entries. Stet's drafts.Autosave writes one as a form is typed in, and puts
// it back when that form next opens. This file reads and erases them.
import drafts { Summary }
import ../../share/crops { Crop }
import ../../share/grid { Square }
import ./field_entry { Entry, Place, Typed, crop_label, loss_label, note_label }

// What a form calls its copy. `first_crop` is the crop that a new report's form started with. It
// has to be in the name, since Stet only tells of the parts that were changed, and only puts an
// entry back by itself in a form that starts the same way. A draft's form has none.
pub data FormName { square: Square, first_crop: Crop? = none }

// Phones have copies under these names, so their spelling has to stay.
pub FormName is Shown, FromText {
  fn text(self) -> Text { "{@square} {@first_crop?.name else "draft"}" }

  fn read(name: Str) -> FormName? {
    (label, crop) = name.cut(' ')
    FormName { square: try Square.read(label), first_crop: Crop.from_name(try crop) }
  }
}

expect "{FormName { square: Square { row: 12, column: 2 }, first_crop: :oats }}" == "B12 oats"
expect "{FormName { square: Square { row: 12, column: 2 } }}" == "B12 draft"

test "a form's name reads back" (name: FormName) { expect FormName.read("{name}") == name }

// The crop that a new report's form started with, if an entry has been kept from it.
pub fn first_crop(square: Square) -> Crop? {
  Crop.all.first_where(crop => drafts.exists("{FormName { square, first_crop: crop }}"))
}

pub data Kept { place: Place, first_crop: Crop?, summary: Summary }

// Stet files a copy under its screen's path, and puts its form's name after a #.
fn Kept.of(summary: Summary) -> Kept? {
  storm_id = try summary.path.strip_prefix("/storms/")
  name = try FormName.read(try summary.place.cut('#').1)
  Kept { place: Place { storm_id, square: name.square }, first_crop: name.first_crop, summary }
}

fn Kept.is_in_form(self) -> Bool { @summary.has_form and @summary.unshown.is_empty() }

// It isn't being edited, on its way or in use in another tab.
fn Kept.is_idle(self) -> Bool {
  is_being_edited = @summary.has_form and @summary.has_new_edits
  @summary.status is :restored | :not_saved | :may_be_saved and not is_being_edited
}

// What its form showed, given the draft that's saved at its square.
fn Kept.typed(self, saved: Typed?) -> Typed {
  start = match @first_crop {
    some(crop) => Typed { crop: crop.label }
    none => saved else Typed {}
  }

  changed = Map.of(@summary.unshown, part => (part.label, part.text))
  Typed {
    crop: changed.get(crop_label) else start.crop,
    loss: changed.get(loss_label) else start.loss,
    note: changed.get(note_label) else start.note,
  }
}

pub live all = drafts.all.filter_map(summary => Kept.of(summary))

// The ids of the copies that have been in a form on this page, which Stet doesn't record. Without
// this, an entry that was just given up would look like a closed tab's, and get a notice.
var adopted_ids = Set<Text>()

fn is_adopted(kept: Kept) -> Bool { @adopted_ids.has(kept.summary.id) }

// Makes the copy that's in this place's form this page's own. Call it while that has an entry.
pub fn adopt(place: Place) {
  for kept in @all.filter(it => it.place == place and it.is_in_form()) {
    _ = @adopted_ids.add(kept.summary.id)
  }
}

// Gives the entries that earlier pages left in this storm. `saved` has its drafts.
pub fn from_earlier_pages(storm_id: Str, storm: Str, saved: Map<Place, Typed>) -> List<Entry> {
  waiting = @all.filter(it => it.is_idle() and not it.is_in_form() and not is_adopted(it))
  waiting.filter(it => it.place.storm_id == storm_id).map(kept => Entry {
    place: kept.place,
    storm,
    typed: kept.typed(saved.get(kept.place)),
    origin: :earlier_page,
  })
}

// Erases this page's own in this storm, since each was given up or has its notice. The chosen
// square's stays, for Back to put in its form.
pub fn erase_adopted(storm_id: Str, chosen: Square?) {
  elsewhere = @all.filter(it => it.place.storm_id == storm_id and it.place.square != chosen)
  discard(elsewhere.filter(it => is_adopted(it)))
}

pub fn erase_from_earlier_pages(place: Place) {
  discard(@all.filter(it => it.place == place and not is_adopted(it)))
}

// This takes one out of its form too, if Back has put it there.
pub fn erase(place: Place) { discard(@all.filter(it => it.place == place)) }

fn discard(found: [Kept]) {
  for kept in found.filter(it => it.is_idle()) { drafts.discard(kept.summary) }
}
