// The supervisor's view of each pair of adjusters, in one storm or over several.
import calls
import server/backend { Staff, User }
import ./access
import ./account
import ./fences { Fence }
import ./patterns { Gap, Pair, Verdict }
import ./state { State }
import ./steps { Step }

pub data Adjuster { id: Text, name: Text }

pub fn Adjuster.new(db: State, id: Str) -> Adjuster {
  Adjuster { id, name: account.name_of(db, id) }
}

pub data PairSummary {
  higher: Adjuster,
  lower: Adjuster,
  verdict: Verdict,
  // How far above the lower adjuster the higher one is at each fence, largest first.
  gaps: List<Gap>,
  storm_count: Int,
  rests_on_one_field: Bool,  // If so, one odd field could explain all of the gaps.
}

pub fn PairSummary.new(db: State, pair: Pair) -> PairSummary {
  PairSummary {
    higher: Adjuster(db, pair.higher_id),
    lower: Adjuster(db, pair.lower_id),
    verdict: pair.verdict(),
    gaps: pair.gaps().sorted().reversed(),
    storm_count: Set.of(pair.fences.map(fence => fence.near.storm_id)).size,
    rests_on_one_field: all_touch_one_field(pair.fences),
  }
}

fn all_touch_one_field(shared: [Fence]) -> Bool {
  first = shared.first() else return false
  [first.near, first.far].any(field => shared.all(it => it.near == field or it.far == field))
}

// A season is the year of a storm's date. `seasons` has those with a storm, latest first.
pub data PairList { pairs: List<PairSummary>, seasons: List<Int> }

// With no season, this covers every storm.
export query across_storms(staff: Staff, db: State, season: Int?) -> PairList {
  years = Set.of(db.storms.all().values().map(storm => Int(storm.date.year)))
  PairList {
    pairs: patterns.pairs_in(fences_in(db, staff, season)).map(pair => PairSummary(db, pair)),
    seasons: years.keys().sorted().reversed(),
  }
}

pub data PairDetail { summary: PairSummary, steps: List<Step> }

export query detail(
  staff: Staff,
  db: State,
  one_id: Text,
  other_id: Text,
  season: Int?,
) -> PairDetail {
  pair = Pair.of(one_id, other_id, fences_in(db, staff, season))
  if pair.fences.is_empty() {
    fail calls.not_found("Those two adjusters don't share a fence.")
  }

  PairDetail { summary: PairSummary(db, pair), steps: steps.largest_first(db, pair.fences) }
}

fn fences_in(db: State, staff: Staff, season: Int?) -> List<Fence> {
  var found = List<Fence>()
  for row in db.storms.all() {
    if season is some(year) and row.value().date.year != year { continue }
    found += fences.find(access.fields(db, User.of_staff(staff), row.key()))
  }

  found
}
