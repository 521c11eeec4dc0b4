// What an adjuster says about a field.

// There's no "other", since two such fields would be compared as though they had the same crop.
pub table Crop | label: Str   | short_label: Str {
  barley       | "Barley"     | "Barley"
  canola       | "Canola"     | "Canola"
  chickpeas    | "Chickpeas"  | "Chickp."
  corn         | "Corn"       | "Corn"
  durum        | "Durum"      | "Durum"
  flax         | "Flax"       | "Flax"
  hay          | "Hay"        | "Hay"
  lentils      | "Lentils"    | "Lentils"
  mustard      | "Mustard"    | "Must."
  oats         | "Oats"       | "Oats"
  peas         | "Peas"       | "Peas"
  rye          | "Rye"        | "Rye"
  sorghum      | "Sorghum"    | "Sorgh."
  soybeans     | "Soybeans"   | "Soy"
  sunflowers   | "Sunflowers" | "Sunfl."
  wheat        | "Wheat"      | "Wheat"
}

// The percentage of the crop that was lost.
pub type Loss = Int where 0 <= it <= 100, "Enter a whole percent from 0 to 100."

pub type Note = Text where it.char_count() <= 300, "Keep the note to 300 characters."
