// Decides which pairs of adjusters differ consistently in one direction, and whether the storm
// could be the reason.
import ../share/points { Points }
import ./fences { Fence }

// How many points one adjuster's estimate is above another's, across one fence.
pub type Gap = Int where -100 <= it <= 100

pub type Verdict = pattern | mixed | too_few

const least_fences = 3

// Says whether the adjuster that these gaps are measured from is consistently the higher.
pub fn judge(gaps: [Gap]) -> Verdict {
  // A pattern needs three fences, with that adjuster higher on four in five and on average.
  claim (result is :too_few) == (gaps.size < 3)
  claim (result is :pattern)
    == (gaps.size >= 3 and gaps.count(gap => gap > 0) * 100 >= gaps.size * 80 and gaps.sum() > 0)

  // Nobody is singled out on fewer than three fences that really go that way.
  claim if result is :pattern { gaps.count(gap => gap > 0) >= 3 }

  // Someone who is higher every time isn't overlooked.
  claim if gaps.size >= 3 and gaps.all(gap => gap > 0) { result is :pattern }

  if gaps.size < least_fences { return :too_few }
  is_usually_higher = gaps.count(gap => gap > 0) * 5 >= gaps.size * 4
  if is_usually_higher and total(gaps) > 0 { :pattern } else { :mixed }
}

fn total(gaps: [Gap]) -> Int { gaps.sum(gap => Int(gap)) }

// Whether these figures are enough to go by.
pub fn are_firm(figures: [Points]) -> Bool {
  claim result == is_firm(figures.map(figure => figure.units))

  // Nothing is firm on fewer than three figures that really go that way.
  claim if result { figures.count(figure => figure > 0) >= 3 }

  is_usually_above = figures.count(figure => figure > 0) * 5 >= figures.size * 4
  figures.size >= 3 and is_usually_above and figures.sum() >= points.whole(5) * figures.size
}

// What the slope says of a pattern. They're listed in this order.
pub type Mark = beyond_slope | not_checked | may_be_storm

// `left_overs` has one for each fence that's checked.
fn mark_for(left_overs: [Points]) -> Mark {
  if left_overs.size < least_fences { return :not_checked }
  if are_firm(left_overs) { :beyond_slope } else { :may_be_storm }
}

// Two adjusters and the fences between them. `higher_id` is the one who is higher on average.
pub type Pair {
  pub readonly higher_id: Text,
  pub readonly lower_id: Text,
  pub readonly fences: List<Fence>,
}
  claim every fence in @fences { fence.is_between(@higher_id, @lower_id) }
  claim @fences.sum(fence => lead(@higher_id, fence)) >= 0
  // So no pattern is missed by looking at it from the wrong side.
  claim not is_consistently_higher(@lower_id, @fences)

// Keeps just those of `found` that are between these two.
pub fn Pair.of(one_id: Str, other_id: Str, found: [Fence]) -> Pair {
  claim result.fences == found.filter(fence => fence.is_between(one_id, other_id))
  claim result.is_of(one_id, other_id)

  fences = found.filter(fence => fence.is_between(one_id, other_id))
  gaps = fences.map(fence => gap_for(one_id, fence))
  prove gaps == fences.map(fence => lead(one_id, fence))
  prove total(gaps) == fences.sum(fence => lead(one_id, fence))
  proof leads_cancel(one_id, other_id, fences)
  if total(gaps) >= 0 {
    Pair { higher_id: one_id, lower_id: other_id, fences }
  } else {
    Pair { higher_id: other_id, lower_id: one_id, fences }
  }
}

fn gap_for(adjuster_id: Str, fence: Fence) -> Gap {
  if fence.far.adjuster_id == adjuster_id { fence.rise() } else { -fence.rise() }
}

pub fn Pair.gaps(self) -> List<Gap> {
  claim result == @fences.map(fence => lead(@higher_id, fence))

  @fences.map(fence => gap_for(@higher_id, fence))
}

pub fn Pair.gaps_with_left_overs(self) -> List<(Gap, Points?)> {
  @fences.map(fence => (gap_for(@higher_id, fence), fence.left_over_toward(@higher_id)))
}

pub fn Pair.verdict(self) -> Verdict {
  claim if result is :pattern { @fences.count(fence => is_higher(@higher_id, fence)) >= 3 }
  claim (result is :pattern) == is_consistently_higher(@higher_id, @fences)
  claim (result is :too_few) == (@fences.size < 3)

  judge(@gaps())
}

// Only a pattern has one.
pub fn Pair.mark(self) -> Mark? {
  spec checked = @fences.filter_map(fence => left_over(@higher_id, fence))
  claim (result is not none) == is_consistently_higher(@higher_id, @fences)
  claim if result is some(mark) {
    (mark is :not_checked) == (checked.size < 3) and (mark is :beyond_slope) == is_firm(checked)
  }

  // Nobody is blamed for steps that the storm's own slope accounts for.
  claim if result is some(:beyond_slope) { checked.count(tenths => tenths > 0) >= 3 }

  if @verdict() is not :pattern { return none }
  left_overs = @fences.filter_map(fence => fence.left_over_toward(@higher_id))
  proof left_overs_agree(@higher_id, @fences)
  mark_for(left_overs)
}

// Patterns come first, in the order of their marks, and then the widest of each kind.
fn Pair.rank(self) -> (Int, Int, Int) {
  (Int(@verdict()), @mark().map(mark => Int(mark)) else 0, -total(@gaps()) * 100 / @fences.size)
}

// Returns each pair that shares a fence, in the order that they're listed.
pub fn pairs_in(found: [Fence]) -> List<Pair> {
  // A pair has all of its own fences, and no others.
  claim every pair in result {
    not pair.fences.is_empty()
      and pair.fences == found.filter(fence => fence.is_between(pair.higher_id, pair.lower_id))
  }

  // No pair is left out, and none is listed twice.
  claim every fence in found {
    result.any(pair => pair.is_of(fence.near.adjuster_id, fence.far.adjuster_id))
  }

  claim result.all_distinct(pair => in_order(pair.higher_id, pair.lower_id))

  by_ids = found.group_by(fence => in_order(fence.near.adjuster_id, fence.far.adjuster_id))
  groups = by_ids.keys()
  pairs = groups.map(ids => Pair.of(ids.0, ids.1, by_ids[ids]))

  // Each group is just the fences between its two adjusters, so its pair keeps them all.
  prove every ids in groups {
    by_ids[ids] == found.filter(fence => fence.is_between(ids.0, ids.1))
  }

  prove every ids in groups {
    by_ids[ids].filter(fence => fence.is_between(ids.0, ids.1)) == by_ids[ids]
  }

  prove every i, ids in groups {
    pairs[i].is_of(ids.0, ids.1) and pairs[i].fences == by_ids[ids]
  }

  prove every i, ids in groups { in_order(pairs[i].higher_id, pairs[i].lower_id) == ids }
  prove every pair in pairs {
    pair.fences == found.filter(fence => fence.is_between(pair.higher_id, pair.lower_id))
  }

  prove pairs.all_distinct(pair => in_order(pair.higher_id, pair.lower_id))
  pairs.sorted_by(pair => pair.rank())
}

fn in_order(one_id: Str, other_id: Str) -> (Text, Text) {
  claim result == (one_id, other_id) or result == (other_id, one_id)
  claim result.0 <= result.1

  if one_id < other_id { (one_id, other_id) } else { (other_id, one_id) }
}

// ## What the claims go by

spec fn is_higher(adjuster_id: Str, fence: Fence) -> Bool {
  (fence.near.adjuster_id == adjuster_id and fence.near.loss > fence.far.loss)
    or (fence.far.adjuster_id == adjuster_id and fence.far.loss > fence.near.loss)
}

// How many points this adjuster's side of the fence is above the other.
pub spec fn lead(adjuster_id: Str, fence: Fence) -> Int {
  if fence.near.adjuster_id == adjuster_id {
    fence.near.loss - fence.far.loss
  } else {
    fence.far.loss - fence.near.loss
  }
}

// In tenths of a point, when the fence is crossed toward this adjuster.
pub spec fn left_over(adjuster_id: Str, fence: Fence) -> Int? {
  eastward = (try fence.slope).units
  lead(adjuster_id, fence) * 10
    - (if fence.near.adjuster_id == adjuster_id { -eastward } else { eastward })
}

// Rule 13, for figures in tenths of a point.
pub spec fn is_firm(tenths: [Int]) -> Bool {
  tenths.size >= 3
    and tenths.count(it => it > 0) * 100 >= tenths.size * 80
    and tenths.sum() >= tenths.size * 50
}

// What NOTES.md means by "consistently in one direction". `shared` is one pair's fences.
pub spec fn is_consistently_higher(adjuster_id: Str, shared: [Fence]) -> Bool {
  shared.size >= 3
    and shared.count(fence => lead(adjuster_id, fence) > 0) * 100 >= shared.size * 80
    and shared.sum(fence => lead(adjuster_id, fence)) > 0
}

pub spec fn Pair.is_of(self, one_id: Str, other_id: Str) -> Bool {
  (@higher_id == one_id and @lower_id == other_id)
    or (@higher_id == other_id and @lower_id == one_id)
}

proof fn left_overs_agree(adjuster_id: Str, shared: [Fence]) {
  require every fence in shared {
    fence.left_over_toward(adjuster_id)?.units == left_over(adjuster_id, fence)
  }

  claim shared.filter_map(fence => fence.left_over_toward(adjuster_id)).map(it => it.units)
    == shared.filter_map(fence => left_over(adjuster_id, fence))

  if shared.size > 0 { left_overs_agree(adjuster_id, shared[..shared.size - 1]) }
}

proof fn leads_cancel(one_id: Str, other_id: Str, shared: [Fence]) {
  require every fence in shared { fence.is_between(one_id, other_id) }
  claim shared.sum(fence => lead(one_id, fence)) == -shared.sum(fence => lead(other_id, fence))

  if shared.size > 0 { leads_cancel(one_id, other_id, shared[..shared.size - 1]) }
}

// The brief's promise: one adjuster is named as the higher in a pattern exactly if they're
// consistently above the other, over all the fences that the two share.
pub proof fn patterns_are_found(found: [Fence], one_id: Str, other_id: Str) {
  spec shared = found.filter(fence => fence.is_between(one_id, other_id))
  claim if pairs_in(found) returns pairs {
    is_consistently_higher(one_id, shared) == pairs.any(pair => {
      pair.higher_id == one_id and pair.lower_id == other_id and pair.verdict() is :pattern
    })
  }

  // If they share a fence, they have a pair, and it has all of their fences.
  if pairs_in(found) returns pairs {
    prove found.filter(fence => fence.is_between(other_id, one_id)) == shared
    prove every pair in pairs {
      if pair.is_of(one_id, other_id) { pair.fences == shared }
    }

    if shared.first() is some(fence) {
      prove found.has(fence) and fence.is_between(one_id, other_id)
      prove pairs.any(pair => pair.is_of(one_id, other_id))
    }
  }
}
