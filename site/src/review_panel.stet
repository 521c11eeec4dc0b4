// What a supervisor sees beside the map while no square is chosen.
import ../../src/pairs { PairSummary }
import ../../src/review { Review }
import ./pair_card { Evidence, VerdictBadge, headline }

// Two adjusters' ids.
pub type PairIds = (Text, Text)

pub view ReviewPanel(review: Review, edit spotlight: PairIds?) {
  <h2>"Pairs in this storm"</h2>
  if review.pairs.is_empty() {
    <p class="muted">
      "Each adjuster's fields appear once they've made them final. Pairs appear when two of them have the same crop across a fence."
    </p>
  }
  <ul class="list">
    for pair in review.pairs key (pair.higher.id, pair.lower.id) {
      ids = (pair.higher.id, pair.lower.id)
      <PairItem
        pair={pair}
        is_lit={@spotlight == ids}
        on.toggle={@spotlight = if @spotlight == ids { none } else { ids }}
      />
    }
  </ul>
}

view PairItem(pair: PairSummary, is_lit: Bool, on.toggle) {
  <li class="pair">
    <h3>{headline(pair)}</h3>
    <Evidence pair={pair}/>
    <div class="row">
      <VerdictBadge verdict={pair.verdict}/>
      <button
        class="small end"
        aria-pressed={is_lit}
        aria-label="Spotlight {pair.higher.name} and {pair.lower.name}"
        on.click={on.toggle()}
      >
        "Spotlight"
      </button>
    </div>
  </li>
}
