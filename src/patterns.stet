// Decides which pairs of adjusters differ consistently in one direction.
import ./fences { Fence }

// How many points one adjuster's estimate is above another's, across one fence.
pub type Gap = Int where -100 <= it <= 100

pub type Verdict = pattern | mixed | too_few

const least_fences = 3

// Says whether the adjuster that these gaps are measured from is consistently the higher.
pub fn judge(gaps: [Gap]) -> Verdict {
  // A pattern needs three fences, with that adjuster higher on four in five and on average.
  claim (result is :too_few) == (gaps.size < 3)
  claim (result is :pattern)
    == (gaps.size >= 3 and gaps.count(gap => gap > 0) * 100 >= gaps.size * 80 and gaps.sum() > 0)

  // Nobody is singled out on fewer than three fences that really go that way.
  claim if result is :pattern { gaps.count(gap => gap > 0) >= 3 }

  // Someone who is higher every time isn't overlooked.
  claim if gaps.size >= 3 and gaps.all(gap => gap > 0) { result is :pattern }

  if gaps.size < least_fences { return :too_few }
  is_usually_higher = gaps.count(gap => gap > 0) * 5 >= gaps.size * 4
  if is_usually_higher and total(gaps) > 0 { :pattern } else { :mixed }
}

fn total(gaps: [Gap]) -> Int { gaps.sum(gap => Int(gap)) }

// Two adjusters and the fences between them. `higher_id` is the one who is higher on average.
pub type Pair {
  pub readonly higher_id: Text,
  pub readonly lower_id: Text,
  pub readonly fences: List<Fence>,
}
  claim every fence in @fences { fence.is_between(@higher_id, @lower_id) }

// Keeps just those of `found` that are between these two.
pub fn Pair.of(one_id: Str, other_id: Str, found: [Fence]) -> Pair {
  claim result.fences == found.filter(fence => fence.is_between(one_id, other_id))

  fences = found.filter(fence => fence.is_between(one_id, other_id))
  if total(fences.map(fence => gap_for(one_id, fence))) >= 0 {
    Pair { higher_id: one_id, lower_id: other_id, fences }
  } else {
    Pair { higher_id: other_id, lower_id: one_id, fences }
  }
}

fn gap_for(adjuster_id: Str, fence: Fence) -> Gap {
  if fence.far.adjuster_id == adjuster_id { fence.rise() } else { -fence.rise() }
}

spec fn is_higher(adjuster_id: Str, fence: Fence) -> Bool {
  (fence.near.adjuster_id == adjuster_id and fence.near.loss > fence.far.loss)
    or (fence.far.adjuster_id == adjuster_id and fence.far.loss > fence.near.loss)
}

pub fn Pair.gaps(self) -> List<Gap> { @fences.map(fence => gap_for(@higher_id, fence)) }

pub fn Pair.verdict(self) -> Verdict {
  claim if result is :pattern { @fences.count(fence => is_higher(@higher_id, fence)) >= 3 }

  judge(@gaps())
}

// Returns each pair that shares a fence. Patterns come first, and the widest of them first.
pub fn pairs_in(found: [Fence]) -> List<Pair> {
  var by_ids = Map<(Text, Text), List<Fence>>()
  for fence in found {
    (one, other) = (fence.near.adjuster_id, fence.far.adjuster_id)
    by_ids.get_or_insert(if one < other { (one, other) } else { (other, one) }, []).push(fence)
  }

  pairs = by_ids.map((ids, shared) => Pair.of(ids.0, ids.1, shared))
  pairs.sorted_by(pair => (Int(pair.verdict()), -total(pair.gaps()) * 100 / pair.fences.size))
}
