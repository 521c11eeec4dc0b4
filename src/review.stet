// What a supervisor gets with a storm's map, and an adjuster doesn't.
import server/backend { User }
import ./access
import ./fences { Fence }
import ./pairs { PairSummary }
import ./patterns
import ./state { State }

pub data Review { pairs: List<PairSummary> }

// `found` has the storm's fences.
pub fn of_storm(db: State, user: User, storm_id: Str, found: [Fence]) -> Review? {
  claim if result is not none { user.role != 0 }

  if not access.may_review(db, user, storm_id) { return none }
  Review { pairs: patterns.pairs_in(found).map(pair => PairSummary(db, pair)) }
}
