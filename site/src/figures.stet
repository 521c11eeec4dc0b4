// Small figures that several screens draw.
import ../../share/crops { Loss }
import ../../share/points { Points }

// There's a shade for each ten points of loss, and style.css has their colors.
pub fn shade(loss: Loss) -> HtmlName { "shade-{loss / 10}" }

pub view LossChip(loss: Loss, ...span) {<span class="loss-chip {shade(loss)}" ...>"{loss}%"</span>}

// Says how one loss compares with another, given the first minus the second.
pub fn points_apart(difference: Int) -> Text {
  if difference == 0 { return "The same" }
  "{difference.abs().with_noun("point", "points")} {if difference > 0 { "higher" } else { "lower" }}"
}

// Writes one fence's figure as its step is written, with a decimal only for a half.
pub fn brief(figure: Points) -> Text {
  if figure.units % 10 == 0 { "{figure.units / 10}" } else { "{figure}" }
}
