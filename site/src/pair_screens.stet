// The supervisor's screens for pairs of adjusters: all of them, and the fences behind one.
import router
import ../../src/pairs { PairSummary }
import ./layout { Shell }
import ./pair_card {
  Caution, Evidence, GapChart, MarksExplained, SlopeEvidence, VerdictBadges, WhoIsOff, headline,
  mean_gap,
}
import ./step_table { StepTable }

view PairsScreen(edit season: Int? = none) at "/pairs" in Shell {
  live list = await Server.pairs.across_storms(@season)
  live patterns = @list.pairs.filter(pair => pair.verdict is :pattern)
  live others = @list.pairs.filter(pair => pair.verdict is not :pattern)

  <title>"Pairs"</title>
  <header>
    <hgroup>
      <h1>"Pairs"</h1>
      <p>
        "A pattern takes three fences or more, with one adjuster higher at four in five and on average."
      </p>
    </hgroup>
    <select class="season" aria-label="Season" value={edit @season}>
      <option value="">"All seasons"</option>
      for year in @list.seasons { <option value={year}>"{year} season"</option> }
    </select>
  </header>
  if @list.pairs.is_empty() {
    <p class="empty">
      "Pairs appear when two adjusters have final estimates for the same crop on both sides of a fence."
    </p>
  } else {
    <section>
      <h2>"Consistently apart"</h2>
      if @patterns.is_empty() {
        <p class="muted">"No pair differs consistently in one direction."</p>
      } else {
        <MarksExplained/>
      }
      <PairCards pairs={@patterns}/>
    </section>
    if not @others.is_empty() {
      <section>
        <h2>"No pattern"</h2>
        <PairCards pairs={@others}/>
      </section>
    }
  }
}

view PairCards(pairs: List<PairSummary>) {
  <ul class="cards">
    for pair in pairs key (pair.higher.id, pair.lower.id) {
      <li class="card pair">
        <h3>
          <a
            class="cover"
            href={router.with_current_query("/pairs/{pair.higher.id}/{pair.lower.id}")}
          >
            {headline(pair)}
          </a>
        </h3>
        <div class="row"><VerdictBadges pair={pair}/></div>
        <GapChart pair={pair}/>
        <Evidence pair={pair}/>
      </li>
    }
  </ul>
}

view PairScreen(
  one_id: Text,
  other_id: Text,
  season: Int? = none,
) at "/pairs/{one_id}/{other_id}" in Shell {
  live detail = await Server.pairs.detail(one_id, other_id, season)
  live pair = @detail.summary

  <title>{headline(@pair)}</title>
  <header>
    <hgroup>
      <h1>{headline(@pair)}</h1>
      <p>
        if season is some(year) { "The {year} season" } else { "All seasons" }
      </p>
    </hgroup>
    <div class="row"><VerdictBadges pair={@pair}/></div>
  </header>
  <Caution pair={@pair}/>
  <dl class="stats">
    <div><dt>"{@pair.higher.name} higher"</dt><dd>"{@pair.gaps.count(gap => gap > 0)}"</dd></div>
    <div><dt>"Tied"</dt><dd>"{@pair.gaps.count(gap => gap == 0)}"</dd></div>
    <div><dt>"{@pair.lower.name} higher"</dt><dd>"{@pair.gaps.count(gap => gap < 0)}"</dd></div>
    <div><dt>"Average gap in points"</dt><dd>{mean_gap(@pair)}</dd></div>
  </dl>
  if @pair.mark is not none {
    <div class="columns">
      <section>
        <h2>"Is it the storm?"</h2>
        <SlopeEvidence pair={@pair}/>
        <MarksExplained/>
      </section>
      <section>
        <h2>"Who is off?"</h2>
        <WhoIsOff pair={@pair}/>
        <p class="muted">
          "A second look doesn't count if it found another crop, if the other of the two took it, or if its estimate was voided."
        </p>
      </section>
    </div>
  }
  <figure class="card stack">
    <GapChart pair={@pair} least_slots={24} class="tall"/>
    <figcaption class="muted">
      "Each bar is a fence, drawn up to 40 points. It goes up where {@pair.higher.name} is higher, and its tick is what's left over toward {@pair.higher.name} once the slope is taken off."
    </figcaption>
  </figure>
  <section>
    <h2>"Their fences"</h2>
    <StepTable
      steps={@detail.steps}
      names_storms={true}
      on.choose={router.push("/storms/{value.0}?square={value.1}")}
    />
  </section>
}
