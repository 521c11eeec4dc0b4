// The signs in a square's corners, which the map and its legend both draw.
import icons { Icon }

// `spoken` is what a screen reader says at the square, and `meaning` is what the legend says.
pub table Sign | class: Literal   | spoken: Str                | meaning: Str {
  picked       | "look-mark"      | "Picked for a second look" | "Picked"
  looked_at    | "look-mark done" | "Second look recorded"     | "Looked at again"
  voided       | "void-mark"      | "Has a voided estimate"    | "Has a voided estimate"
  slip         | "slip-mark"      | "Check this one"           | slip_meaning
}

const slip_meaning = "May be a slip: far from all of your neighboring drafts of that crop"

// style.css has their colors. A `class` from the caller brings its own file's rules to the sign.
pub view SignIcon(sign: Sign, is_spoken: Bool = false, ...span) {
  <span class={sign.class} ...>
    <Icon
      name={match sign {
        :picked => icons.flag
        :looked_at => icons.check
        :voided => icons.ban
        :slip => icons.triangle_alert
      }}
    />
    if is_spoken { <span class="sr-only">{sign.spoken}</span> }
  </span>
}
