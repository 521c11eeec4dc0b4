// What the map's colors and marks mean.
import ../../src/maps { StormMap }
import ./figures { shade }
import ./map_style { Shading, style_of }
import ./signs { Sign, SignIcon }

// A step of at least this many points is drawn boldly.
pub const large_step = 10

// The name of each adjuster on the map, by id.
pub type Crew = Map<Text, Text>

pub fn crew_of(map: StormMap) -> Crew {
  Map.of(map.fields, field => (field.adjuster_id, field.adjuster))
}

// There are eight colors, and initials tell a larger crew apart.
pub fn territory(index: Size) -> HtmlName { "territory-{index % 8}" }

pub view Legend(map: StormMap, shading: Shading) {
  <div class="legend">
    match shading {
      :loss => <span class="key">
        "Loss 0%"
        <span class="scale">
          for tens in 0..=10 { <i class={shade(tens * 10)}></i> }
        </span>
        "100%"
      </span>
      :adjuster => for index, name in crew_of(map).values() key index {
        <span class="key"><i class="swatch {territory(index)}"></i>{name}</span>
      }
    }
    if not map.steps.is_empty() {
      <span class="key"><i class="line large"></i>"Step of {large_step} points or more"</span>
      <span class="key"><i class="line"></i>"Smaller step"</span>
    }
    for sign in Sign.all if is_explained(sign, map) {
      <span class="key"><SignIcon sign={sign} class="sample"/>{sign.meaning}</span>
    }
    if not map.taken.is_empty() {
      <span class="key"><i class="swatch blank taken"></i>"Taken, and hidden from you"</span>
    }
  </div>
}

fn is_explained(sign: Sign, map: StormMap) -> Bool {
  match sign {
    :picked | :looked_at => map.review is some(review) and not review.looks.is_empty()
    :voided => not map.voided.is_empty()
    :slip => not map.slips.is_empty()
  }
}

pub view ShadingSwitch(style: style_of) {
  <div class="row">
    <span class="muted">"Shade by"</span>
    <div class="segmented">
      for choice in Shading.all {
        <button
          aria-pressed={choice == style.shading}
          aria-label="Shade by {choice.name}"
          on.click={style.shade_by(choice)}
        >
          {choice.label}
        </button>
      }
    </div>
  </div>
}
