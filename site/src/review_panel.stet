// What a supervisor sees beside the map while no square is chosen.
import ../../share/grid { Square }
import ../../src/pairs { PairSummary }
import ../../src/review { Review }
import ./map_style { style_of }
import ./pair_card { Evidence, MarksExplained, VerdictBadges, headline }

pub view ReviewPanel(review: Review, style: style_of, on.choose: Square) {
  if not review.suggested.is_empty() {
    <div class="suggested">
      <h2>"Worth a second look"</h2>
      <p class="muted">"These fields add the most to a pattern."</p>
      <div class="row">
        for square in review.suggested key square {
          <button class="small" aria-label="Look at {square}" on.click={on.choose(square)}>
            "{square}"
          </button>
        }
      </div>
    </div>
  }
  <h2>"Pairs in this storm"</h2>
  if review.pairs.is_empty() {
    <p class="muted">
      "Each adjuster's fields appear once they've made them final. Pairs appear when two of them have the same crop across a fence."
    </p>
  }
  <ul class="list">
    for pair in review.pairs key (pair.higher.id, pair.lower.id) {
      <PairItem pair={pair} is_lit={style.is_lit(pair)} on.toggle={style.toggle_spotlight(pair)}/>
    }
  </ul>
  if review.pairs.any(pair => pair.mark is not none) { <MarksExplained/> }
}

view PairItem(pair: PairSummary, is_lit: Bool, on.toggle) {
  <li class="pair">
    <h3>{headline(pair)}</h3>
    <div class="row">
      <VerdictBadges pair={pair}/>
      <button
        class="small end"
        class.primary={is_lit}
        aria-pressed={is_lit}
        aria-label="Spotlight {pair.higher.name} and {pair.lower.name}"
        on.click={on.toggle()}
      >
        "Spotlight"
      </button>
    </div>
    <Evidence pair={pair}/>
  </li>
}
