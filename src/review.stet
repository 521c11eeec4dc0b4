// What a supervisor gets with a storm's map, and an adjuster doesn't.
import server/backend { User }
import ../share/grid { Square }
import ./access
import ./crew { Progress }
import ./fences { Fence }
import ./look_lists { Look }
import ./pairs { PairSummary }
import ./patterns { Pair }
import ./readings
import ./state { State }

pub data Review {
  pairs: List<PairSummary>,
  looks: List<Look>,
  own: List<Square>,  // The user's own fields, which they leave to other supervisors.
  suggested: List<Square>,
  crew: List<Progress>,
}

const most_suggested = 5

// `found` has the storm's fences.
pub fn of_storm(db: State, user: User, storm_id: Str, found: [Fence]) -> Review? {
  claim (result is not none) == access.supervises(db, user, storm_id)
  claim if result is some(review) {
    review.pairs
      == patterns.pairs_in(found)
        .map(pair => PairSummary(db, pair, readings.rechecks_in(db, user, [storm_id])))
  }

  if not access.may_supervise(db, user, storm_id) { return none }
  (pairs, looks) = (patterns.pairs_in(found), look_lists.in_storm(db, user, storm_id))
  own = access.own_squares(db, user, storm_id)
  var suggested = worth_a_look(pairs)
    .filter(square => not own.has(square) and not looks.any(look => look.square == square))
  suggested.truncate(most_suggested)
  rechecks = readings.rechecks_in(db, user, [storm_id])
  Review {
    pairs: pairs.map(pair => PairSummary(db, pair, rechecks)),
    looks,
    own,
    suggested,
    crew: crew.in_storm(db, storm_id),
  }
}

// The fields of patterns that may be the storm come last, and none comes twice.
fn worth_a_look(pairs: [Pair]) -> List<Square> {
  first = most_telling(pairs.filter(pair => pair.mark() is some(:beyond_slope | :not_checked)))
  last = most_telling(pairs.filter(pair => pair.mark() is some(:may_be_storm)))
  Set.of(first + last).keys()
}

// Ranks the fields by how many points they add to these patterns. Both sides of a fence get
// its points, since a pattern doesn't say which adjuster is wrong.
fn most_telling(pairs: [Pair]) -> List<Square> {
  var points = Map<Square, Int>()
  for pair in pairs {
    for index, gap in pair.gaps() {
      fence = pair.fences[index]
      for side in [fence.near, fence.far] { points.get_or_insert(side.square, 0) += gap }
    }
  }

  ranked = points.map((square, total) => (-total, square)).sorted()
  ranked.filter(entry => entry.0 < 0).map(entry => entry.1)
}
