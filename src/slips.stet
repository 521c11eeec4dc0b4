// Finds the drafts that look like slips, such as 7 for 70. Each is judged by its adjuster's own
// drafts alone: if another's field counted, trying a few losses next to it would reveal its figure.
import server/backend { User }
import ../share/crops { Loss }
import ../share/grid { Square }
import ./access
import ./state { Estimate, State }

// A slip is at least this many points from all of its neighbors.
const least_gap = 40

pub type Way = above | below
pub data Neighbor { square: Square, loss: Loss }

// `way` says where the draft lies from its neighbors, which are in order.
pub data Slip { square: Square, way: Way, neighbors: List<Neighbor> }

// Gives the user's own, in the order of their squares.
pub fn in_storm(db: State, user: User, storm_id: Str) -> List<Slip> {
  drafts = access.own_drafts(db, user, storm_id)
  by_square = Map.of(drafts, draft => draft)
  drafts.filter_map(((square, draft)) => slip_at(by_square, square, draft))
}

fn slip_at(drafts: Map<Square, Estimate>, square: Square, draft: Estimate) -> Slip? {
  neighbors = square.adjoining().filter_map(next => {
    other = try drafts.get(next)
    if other.crop == draft.crop { Neighbor { square: next, loss: other.loss } } else { none }
  })

  if neighbors.is_empty() { return none }
  if neighbors.all(it => draft.loss - it.loss >= least_gap) {
    Slip { square, way: :above, neighbors }
  } else if neighbors.all(it => it.loss - draft.loss >= least_gap) {
    Slip { square, way: :below, neighbors }
  } else {
    none
  }
}
