// Finds the drafts that look like slips, such as 7 for 70. Each is judged by its adjuster's own
// drafts alone: if another's field counted, trying a few losses next to it would reveal its figure.
import server/backend { User }
import ../share/crops { Crop, Loss }
import ../share/grid { Square }
import ./access
import ./state { Estimate, State }

// A slip is at least this many points from all of its neighbors.
const least_gap = 40

pub type Way = above | below
pub data Neighbor { square: Square, loss: Loss }

// `way` says where the draft lies from its neighbors, which are in order.
pub data Slip { square: Square, way: Way, neighbors: List<Neighbor> }

// Gives the user's own, in the order of their squares.
pub fn in_storm(db: State, user: User, storm_id: Str) -> List<Slip> {
  // It gives each draft that looks like a slip, once, and no other.
  claim every slip in result { lies_far(db, user, storm_id, slip.square, slip.way) }
  claim every square: Square {
    every way: Way {
      if lies_far(db, user, storm_id, square, way) {
        result.any(slip => slip.square == square and slip.way == way)
      }
    }
  }

  claim result.strictly_sorted((a, b) => a.square < b.square)
  claim every slip in result { lists_its_neighbors(db, user, storm_id, slip) }

  // Nobody is given another's figure, or warned of what they can no longer change.
  claim every slip in result {
    every it in slip.neighbors { db.estimates.row((storm_id, it.square))?.owner == user.id }
  }

  claim if access.sees_neighbors(db, user, storm_id) { result.is_empty() }

  drafts = access.own_drafts(db, user, storm_id)
  by_square = Map.of(drafts, draft => draft)
  prove every square: Square {
    by_square.get(square) == saved_draft(db, user, storm_id, square)
  }

  prove drafts.strictly_sorted((a, b) => a.0 < b.0)
  prove every (square, draft) in drafts { by_square.get(square) == draft }
  prove every (square, draft) in drafts {
    every way: Way {
      (slip_at(by_square, square, draft)?.way == way) == lies_far(db, user, storm_id, square, way)
    }
  } by {
    slip_is_right(db, user, storm_id, by_square, square, draft)
  }

  drafts.filter_map(((square, draft)) => slip_at(by_square, square, draft))
}

fn slip_at(drafts: Map<Square, Estimate>, square: Square, draft: Estimate) -> Slip? {
  claim if result is some(slip) { slip.square == square }

  neighbors = neighbors_of(drafts, square, draft.crop)
  if neighbors.is_empty() { return none }
  if neighbors.all(it => draft.loss - it.loss >= least_gap) {
    Slip { square, way: :above, neighbors }
  } else if neighbors.all(it => it.loss - draft.loss >= least_gap) {
    Slip { square, way: :below, neighbors }
  } else {
    none
  }
}

fn neighbors_of(drafts: Map<Square, Estimate>, square: Square, crop: Crop) -> List<Neighbor> {
  claim every it in result {
    share_a_side(square, it.square)
      and drafts.get(it.square) is some(other)
      and other.crop == crop
      and other.loss == it.loss
  }

  claim every next: Square {
    if share_a_side(square, next) and drafts.get(next)?.crop == crop {
      result.any(it => it.square == next)
    }
  }

  claim result.strictly_sorted((a, b) => a.square < b.square)

  square.adjoining().filter_map(next => {
    other = try drafts.get(next)
    if other.crop == crop { Neighbor { square: next, loss: other.loss } } else { none }
  })
}

// ## What the claims go by
// These restate rules 21 and 22 on the saved rows.

spec fn share_a_side(a: Square, b: Square) -> Bool {
  (a.row - b.row).abs() + (a.column - b.column).abs() == 1
}

spec fn saved_draft(db: State, user: User, storm_id: Str, square: Square) -> Estimate? {
  is_own = db.estimates.row((storm_id, square))?.owner == user.id
  if not is_own or access.has_finished(db, storm_id, user.id) { return none }
  access.saved_estimate(db, storm_id, square)
}

// The loss at `other`, if that's a neighbor of a draft at `square`.
spec fn neighbor_loss(
  db: State,
  user: User,
  storm_id: Str,
  square: Square,
  other: Square,
) -> Loss? {
  draft = try saved_draft(db, user, storm_id, square)
  next = try saved_draft(db, user, storm_id, other)
  if share_a_side(square, other) and next.crop == draft.crop { next.loss } else { none }
}

spec fn lies_far(db: State, user: User, storm_id: Str, square: Square, way: Way) -> Bool {
  draft = saved_draft(db, user, storm_id, square) else return false
  has_neighbor = any other: Square { neighbor_loss(db, user, storm_id, square, other) is not none }
  has_neighbor and every other: Square {
    if neighbor_loss(db, user, storm_id, square, other) is some(loss) {
      if way is :above { draft.loss >= loss + 40 } else { draft.loss <= loss - 40 }
    }
  }
}

spec fn lists_its_neighbors(db: State, user: User, storm_id: Str, slip: Slip) -> Bool {
  are_right = every it in slip.neighbors {
    neighbor_loss(db, user, storm_id, slip.square, it.square) == it.loss
  }

  are_all = every other: Square {
    if neighbor_loss(db, user, storm_id, slip.square, other) is not none {
      slip.neighbors.any(it => it.square == other)
    }
  }

  are_right and are_all and slip.neighbors.strictly_sorted((a, b) => a.square < b.square)
}

// Looking at the four adjoining squares gives the same answer as looking at the whole map.
proof fn slip_is_right(
  db: State,
  user: User,
  storm_id: Str,
  drafts: Map<Square, Estimate>,
  square: Square,
  draft: Estimate,
) {
  require every other: Square { drafts.get(other) == saved_draft(db, user, storm_id, other) }
  require drafts.get(square) == draft
  claim every way: Way {
    (slip_at(drafts, square, draft)?.way == way) == lies_far(db, user, storm_id, square, way)
  }

  around = neighbors_of(drafts, square, draft.crop)
  prove every it in around {
    neighbor_loss(db, user, storm_id, square, it.square) == it.loss
  }

  prove every other: Square {
    if neighbor_loss(db, user, storm_id, square, other) is some(loss) {
      around.any(it => it.square == other and it.loss == loss)
    }
  }

  prove if not around.is_empty() {
    neighbor_loss(db, user, storm_id, square, around[0].square) is not none
  }
}
