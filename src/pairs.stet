// The supervisor's view of each pair of adjusters, in one storm or over several.
import calls
import server/backend { Staff, User }
import ../share/points { Points }
import ./access
import ./account
import ./fences { Fence }
import ./patterns { Gap, Mark, Pair, Verdict }
import ./readings { Readings, Recheck, Rechecks }
import ./state { State }
import ./steps { Step }

pub data Adjuster { id: Text, name: Text }

pub fn Adjuster.new(db: State, id: Str) -> Adjuster {
  Adjuster { id, name: account.name_of(db, id) }
}

pub data PairSummary {
  higher: Adjuster,
  lower: Adjuster,
  verdict: Verdict,
  mark: Mark?,
  readings: Readings?,
  // How far above the lower adjuster the higher one is at each fence, largest first.
  gaps: List<Gap>,
  left_overs: List<Points?>,  // One for each gap, which is none if its fence isn't checked.
  storm_count: Int,
  rests_on_one_field: Bool,  // If so, one odd field could explain all of the gaps.
}

pub fn PairSummary.new(db: State, pair: Pair, rechecks: Rechecks) -> PairSummary {
  claim result.higher.id == pair.higher_id and result.lower.id == pair.lower_id
  claim result.verdict == pair.verdict() and is_permutation(result.gaps, pair.gaps())
  claim result.mark == pair.mark() and result.readings == Readings.of(pair, rechecks)

  // Each bar has its own fence's left over.
  claim result.left_overs.size == result.gaps.size
  claim every i, gap in result.gaps {
    pair.fences.any(fence => {
      gap == patterns.lead(pair.higher_id, fence)
        and result.left_overs[i]?.units == patterns.left_over(pair.higher_id, fence)
    })
  }

  spec unsorted = pair.gaps_with_left_overs()
  bars = pair.gaps_with_left_overs().sorted_by(bar => -bar.0)
  prove unsorted.map(bar => bar.0) == pair.gaps()
  PairSummary {
    higher: Adjuster(db, pair.higher_id),
    lower: Adjuster(db, pair.lower_id),
    verdict: pair.verdict(),
    mark: pair.mark(),
    readings: Readings.of(pair, rechecks),
    gaps: bars.map(bar => bar.0),
    left_overs: bars.map(bar => bar.1),
    storm_count: Set.of(pair.fences.map(fence => fence.near.storm_id)).size,
    rests_on_one_field: all_touch_one_field(pair.fences),
  }
}

fn all_touch_one_field(shared: [Fence]) -> Bool {
  first = shared.first() else return false
  [first.near, first.far].any(field => shared.all(it => it.near == field or it.far == field))
}

// A season is the year of a storm's date. `seasons` has those with a storm, latest first.
pub data PairList { pairs: List<PairSummary>, seasons: List<Int> }

// With no season, this covers every storm.
export query across_storms(staff: Staff, db: State, season: Int?) -> PairList {
  spec user = User.of_staff(staff)
  claim succeeds and (access.is_supervisor(db, user) or result.pairs.is_empty())
  claim succeeds
    and result.pairs == patterns.pairs_in(fences_in(db, user, season))
      .map(it => PairSummary(db, it, rechecks_in(db, user, season)))

  years = Set.of(db.storms.all().values().map(storm => Int(storm.date.year)))
  rechecks = rechecks_in(db, User.of_staff(staff), season)
  PairList {
    pairs: patterns.pairs_in(fences_in(db, User.of_staff(staff), season))
      .map(pair => PairSummary(db, pair, rechecks)),
    seasons: years.keys().sorted().reversed(),
  }
}

pub data PairDetail { summary: PairSummary, steps: List<Step> }

export query detail(
  staff: Staff,
  db: State,
  one_id: Text,
  other_id: Text,
  season: Int?,
) -> PairDetail {
  spec user = User.of_staff(staff)
  claim if succeeds {
    access.is_supervisor(db, user)
      and result.summary == PairSummary(
        db,
        Pair.of(one_id, other_id, fences_in(db, user, season)),
        rechecks_in(db, user, season),
      )
  }

  claim if succeeds {
    result.steps
      == steps.largest_first(db, Pair.of(one_id, other_id, fences_in(db, user, season)).fences)
  }

  pair = Pair.of(one_id, other_id, fences_in(db, User.of_staff(staff), season))
  if pair.fences.is_empty() {
    fail calls.not_found("Those two adjusters don't share a fence.")
  }

  rechecks = rechecks_in(db, User.of_staff(staff), season)
  PairDetail {
    summary: PairSummary(db, pair, rechecks),
    steps: steps.largest_first(db, pair.fences),
  }
}

spec fn is_counted(db: State, user: User, season: Int?, storm_id: Str) -> Bool {
  storm = db.storms.row(storm_id) else return false
  (season is none or season == Int(storm.date.year)) and access.supervises(db, user, storm_id)
}

// Gives the ids of the storms in that season which the user supervises.
fn storms_in(db: State, user: User, season: Int?) -> List<Text> {
  claim every id: Text { result.has(id) == is_counted(db, user, season, id) }
  claim result.all_distinct(id => id)

  db.storms.all().keys().filter(id => {
    is_in_season = season is none or season == db.storms.get(id).map(storm => Int(storm.date.year))
    is_in_season and access.may_supervise(db, user, id)
  })
}

fn rechecks_in(db: State, user: User, season: Int?) -> Rechecks {
  claim every it: Recheck {
    (result.get(it.adjuster_id) is some(own) and own.has(it))
      == (is_counted(db, user, season, it.storm_id) and it.counts(db, user))
  }

  readings.rechecks_in(db, user, storms_in(db, user, season))
}

// Gives each fence in those storms once.
fn fences_in(db: State, user: User, season: Int?) -> List<Fence> {
  claim every fence in result {
    is_counted(db, user, season, fence.near.storm_id) and access.shows_both_sides(db, user, fence)
  }

  claim every fence in result { access.has_final_slope(db, user, fence) }
  claim every id: Text {
    if is_counted(db, user, season, id) { access.misses_no_fence(db, user, id, result) }
  }

  claim result.all_distinct(fence => fence.place())

  storm_ids = storms_in(db, user, season)
  var found = List<Fence>()
  for done, id in storm_ids {
    invariant every fence in found {
      storm_ids[..done].has(fence.near.storm_id) and access.shows_both_sides(db, user, fence)
    }

    invariant every earlier in storm_ids[..done] {
      access.misses_no_fence(db, user, earlier, found)
    }

    found += access.fences_seen(db, user, id)
  }

  found
}
