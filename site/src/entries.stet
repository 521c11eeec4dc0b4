// What an adjuster has entered for a field, until it's saved.
import drafts
import ../../share/crops { Crop }
import ../../share/grid { Square }

// The name under which the device keeps the entry in a square's form. It keeps only the parts that
// were changed, so a new report's name has the crop that its form started with.
pub fn kept_name(square: Square, first_crop: Crop? = none) -> Text {
  "{square} {first_crop?.name else "draft"}"
}

// The crop that a new report's form started with, if the device has kept an entry from it.
pub fn kept_first_crop(square: Square) -> Crop? {
  Crop.all.first_where(crop => drafts.exists(kept_name(square, crop)))
}

// Gives up the entry in the form that's open, unless it's on its way.
pub fn give_up() {
  for kept in drafts.all.filter(it => it.has_form) { drafts.discard(kept) }
}
