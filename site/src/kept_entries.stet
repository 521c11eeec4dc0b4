// The entries that the device keeps, so that a field's form comes back whole after a reload.
import drafts { Summary }
import ../../share/crops { Crop }
import ../../share/grid { Square }
import ./entries { Place, Typed }

// The name under which the entry in a square's form is kept. Only the parts that were changed are
// in it, so a new report's name has the crop that its form started with.
pub fn name(square: Square, first_crop: Crop? = none) -> Text {
  "{square} {first_crop?.name else "draft"}"
}

// The crop that a new report's form started with, if an entry has been kept from it.
pub fn first_crop(square: Square) -> Crop? {
  Crop.all.first_where(crop => drafts.exists(name(square, crop)))
}

pub data Kept { place: Place, first_crop: Crop?, summary: Summary }

fn Kept.of(summary: Summary) -> Kept? {
  storm_id = try summary.path.strip_prefix("/storms/")
  (label, crop) = (try summary.place.cut('#').1).cut(' ')
  place = Place { storm_id, square: try Square.read(label) }
  Kept { place, first_crop: Crop.from_name(try crop), summary }
}

fn Kept.is_in_form(self) -> Bool { @summary.has_form and @summary.unshown.is_empty() }

// It isn't being edited, on its way or in use in another tab.
fn Kept.is_idle(self) -> Bool {
  is_being_edited = @summary.has_form and @summary.has_new_edits
  @summary.status is :restored | :not_saved | :may_be_saved and not is_being_edited
}

pub live all = drafts.all.filter_map(summary => Kept.of(summary))

// The ids of those that have been in a form on this page. The rest are inherited from another.
var own_ids = Set<Text>()

fn is_own(kept: Kept) -> Bool { @own_ids.has(kept.summary.id) }

// Call this while that place's form has an entry.
pub fn own(place: Place) {
  for kept in @all.filter(it => it.place == place and it.is_in_form()) {
    _ = @own_ids.add(kept.summary.id)
  }
}

// Gives what another page's forms showed in this storm. `saved` has its drafts.
pub fn inherited(storm_id: Str, saved: Map<Place, Typed>) -> List<(Place, Typed)> {
  found = @all.filter(it => it.is_idle() and not it.is_in_form() and not is_own(it))
  found.filter(it => it.place.storm_id == storm_id).map(kept => {
    start = match kept.first_crop {
      some(crop) => Typed { crop: crop.label }
      none => saved.get(kept.place) else Typed {}
    }

    by_label = Map.of(kept.summary.unshown, field => (field.label, field.text))
    (
      kept.place,
      Typed {
        crop: by_label.get("Crop") else start.crop,
        loss: by_label.get("Loss (%)") else start.loss,
        note: by_label.get("Note") else start.note,
      },
    )
  })
}

// Erases those that this page has left, since each was given up or has its notice. The chosen
// square's stays, for Back to put in its form.
pub fn erase_left(storm_id: Str, chosen: Square?) {
  discard(
    @all.filter(it => it.place.storm_id == storm_id and it.place.square != chosen and is_own(it))
  )
}

pub fn erase_inherited(place: Place) {
  discard(@all.filter(it => it.place == place and not is_own(it)))
}

// This takes one out of its form too, if Back has put it there.
pub fn erase(place: Place) { discard(@all.filter(it => it.place == place)) }

fn discard(found: [Kept]) {
  for kept in found.filter(it => it.is_idle()) { drafts.discard(kept.summary) }
}
