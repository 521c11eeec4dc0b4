// What the fences between two adjusters add up to, in words and as a chart.
import ../../share/points { Points }
import ../../src/pairs { PairSummary }
import ../../src/patterns { Mark, Verdict }
import ../../src/readings { Reading }
import ./figures { brief }

table label_of(verdict: Verdict) -> Str {
  :pattern => "Pattern"
  :mixed   => "Mixed"
  :too_few => "Too few fences"
}

table mark_label(mark: Mark) -> Str {
  :beyond_slope => "Beyond the slope"
  :not_checked  => "Slope not checked"
  :may_be_storm => "May be the storm"
}

pub view VerdictBadges(pair: PairSummary) {
  <span class="badge" class.warning={pair.verdict is :pattern}>{label_of(pair.verdict)}</span>
  if pair.mark is some(mark) {
    <span class="badge mark" class.danger={mark is :beyond_slope}>{mark_label(mark)}</span>
  }
}

pub view MarksExplained() {
  <p class="marks-explained">
    "Hail fades, so each step is checked against the slope in the fields behind it: a pattern is “Beyond the slope” if at least four in five checked fences have some left over and they average 5 points or more, “Slope not checked” if fewer than three fences could be checked, and otherwise “May be the storm”."
  </p>
}

// Only a pattern says who is higher.
pub fn headline(pair: PairSummary) -> Text {
  link = if pair.verdict is :pattern { "reads higher than" } else { "and" }
  "{pair.higher.name} {link} {pair.lower.name}"
}

pub fn mean_gap(pair: PairSummary) -> Text {
  "{points.average(pair.gaps.map(gap => points.whole(gap))) else panic("a pair has a fence")}"
}

pub view Evidence(pair: PairSummary) {
  live higher_count = pair.gaps.count(gap => gap > 0)

  <p class="evidence">
    "{pair.higher.name} is higher at {@higher_count} of {pair.gaps.size.with_noun("fence", "fences")}"
    if pair.storm_count > 1 { " in {pair.storm_count} storms" }
    ", and {mean_gap(pair)} points higher on average."
  </p>
  <SlopeEvidence pair={pair}/>
  <Caution pair={pair}/>
  <WhoIsOff pair={pair}/>
}

pub view SlopeEvidence(pair: PairSummary) {
  live checked = pair.left_overs.filter_map(left_over => left_over)

  if pair.mark is not none {
    <p class="evidence checked">
      "{@checked.size.with_noun("fence", "fences")} checked against the slope"
      if points.average(@checked) is some(average) {
        ", with {average} points left over on average"
      }
      "."
    </p>
  }
}

pub view WhoIsOff(pair: PairSummary) {
  if pair.readings is some(readings) {
    <div class="readings">
      <p class="evidence">"{pair.higher.name}: {figures_of(readings.higher)}."</p>
      <p class="evidence">"{pair.lower.name}: {figures_of(readings.lower)}."</p>
      if readings.higher.is_off {
        <p><strong>"Second looks point to {pair.higher.name} reading high."</strong></p>
      }
      if readings.lower.is_off {
        <p><strong>"Second looks point to {pair.lower.name} reading low."</strong></p>
      }
      if not readings.higher.is_off and not readings.lower.is_off {
        <p>"Second looks don't settle it yet."</p>
      }
    </div>
  }
}

fn figures_of(reading: Reading) -> Text {
  over = reading.average_over else return "no second looks count"
  way = if over > 0 { "over" } else if over < 0 { "under" } else { "over or under" }
  "{reading.look_count.with_noun("second look", "second looks")}, {over.abs()} points {way} on average"
}

// This goes wherever a headline does.
pub view Caution(pair: PairSummary) {
  if pair.verdict is :pattern and pair.rests_on_one_field {
    <p class="caution warning">
      "All of these fences touch one field, which may be the odd one out."
    </p>
  }
}

// A bar for each fence, which goes up if the higher adjuster is higher there, and a tick at what's
// left over. All charts have the same scale, so that pairs can be compared.
pub view GapChart(pair: PairSummary, least_slots: Int = 12, ...div) {
  live slots = max(pair.gaps.size, least_slots)

  <div class="scaled" aria-hidden="true" ...>
    <div class="axis">
      for label in ["≥{top}", "{top / 2}", "0", "-{top / 2}", "≤-{top}"] { <span>{label}</span> }
    </div>
    <svg class="gap-chart" viewBox="0 -{top} {@slots * 10} {top * 2}" preserveAspectRatio="none">
      for level in [-top, -top / 2, top / 2, top] {
        <line class="faint" x1="0" x2={@slots * 10} y1={level} y2={level}/>
      }
      for index, gap in pair.gaps key index {
        height = gap.abs().clamp(1, top)
        <rect
          class={if gap > 0 { "up" } else if gap < 0 { "down" } else { "level" }}
          x={index * 10 + 1}
          y={if gap > 0 { -height } else { 0 }}
          width="8"
          height={height}
        />
      }
      <line x1="0" x2={@slots * 10} y1="0" y2="0"/>
      <path class="ticks" d={ticks(pair.left_overs)}/>
    </svg>
  </div>
  // The ticks stop where the scale does, so this has their figures.
  <LeftOverList left_overs={pair.left_overs}/>
}

// A longer list is folded away.
const most_unfolded = 12

view LeftOverList(left_overs: List<Points?>) {
  live figures = left_overs.map(it => it.map(brief) else "not checked").join(", ")

  if left_overs.size <= most_unfolded {
    <div class="evidence left-overs"><i></i>"Left over, bar by bar: {@figures}"</div>
  } else {
    <details class="evidence left-overs">
      <summary><i></i>"Left over, bar by bar"</summary>
      <div>{@figures}</div>
    </details>
  }
}

fn ticks(left_overs: [Points?]) -> Text {
  var path = ""
  for index, left_over in left_overs {
    figure = left_over else continue
    path.add("M{index * 10} {-figure.clamp(points.whole(-top), points.whole(top))}h10")
  }

  path
}

// The scale stops at this many points, so that the usual gaps are tall enough to see.
const top = 40
