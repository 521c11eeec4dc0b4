// How the user has chosen to have a storm's map drawn.
import ../../src/maps { StormMap }
import ../../src/pairs { PairSummary }

// What the squares' colors show.
pub table Shading | label: Str {
  loss            | "Loss"
  adjuster        | "Adjuster"
}

// Two adjusters' ids, in an order that doesn't depend on who is higher.
pub type PairIds = (Text, Text)

fn ids_of(pair: PairSummary) -> PairIds {
  (one, other) = (pair.higher.id, pair.lower.id)
  if one < other { (one, other) } else { (other, one) }
}

// A choice counts only while there's a button to undo it, and a void or a change of role can take
// that away. So the choices are private, and the map and its buttons both go by what counts.
pub helper style_of(map: StormMap) {
  var chosen_shading = Shading.loss
  var chosen_pair: PairIds? = none
  live is_listed = (map.review?.pairs else []).any(pair => ids_of(pair) == @chosen_pair)

  pub live shading = if map.standing is :reporting { Shading.loss } else { @chosen_shading }
  pub live spotlight = if @is_listed { @chosen_pair } else { none }

  pub fn shade_by(choice: Shading) { @chosen_shading = choice }

  pub fn is_lit(pair: PairSummary) -> Bool { @spotlight == ids_of(pair) }

  pub fn toggle_spotlight(pair: PairSummary) {
    @chosen_pair = if is_lit(pair) { none } else { ids_of(pair) }
  }
}
