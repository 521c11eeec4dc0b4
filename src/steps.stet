// A fence as the page shows it: a step from the lower estimate up to the higher.
import ../share/crops { Crop, Loss }
import ../share/grid { Square }
import ../share/points { Points }
import ./account
import ./fences { Fence, Field }
import ./state { State }

pub data Side { square: Square, adjuster_id: Text, adjuster: Text, loss: Loss }

// `points` is how far apart the two losses are, and is 0 for a tie. `slope` and `left_over` add up
// to that, going from `low` to `high`, and are none if the fence isn't checked.
pub data Step {
  storm_id: Text,
  storm: Text,
  crop: Crop,
  high: Side,
  low: Side,
  points: Int,
  slope: Points?,
  left_over: Points?,
}

pub fn Step.new(db: State, fence: Fence) -> Step {
  claim result.points == result.high.loss - result.low.loss and result.points >= 0

  // Nobody is shown with their neighbor's figure.
  claim (result.high.is_of(fence.near) and result.low.is_of(fence.far))
    or (result.high.is_of(fence.far) and result.low.is_of(fence.near))

  // The fence is crossed toward the higher side, and the slope and what's left over make the step.
  claim if fence.slope is some(slope) {
    result.slope is some(shown)
      and shown == (if result.high.is_of(fence.far) { slope } else { -slope })
      and result.left_over is some(left_over)
      and left_over.units == result.points * 10 - shown.units
  } else {
    result.slope is none and result.left_over is none
  }

  storm_id = fence.near.storm_id
  storm = db.storms.get(storm_id)?.name else panic("a storm that has fields isn't deleted")
  (near, far) = (Side(db, fence.near), Side(db, fence.far))
  (high, low) = if fence.rise() > 0 { (far, near) } else { (near, far) }
  Step {
    storm_id,
    storm,
    crop: fence.near.crop,
    high,
    low,
    points: fence.rise().abs(),
    slope: fence.slope_toward(high.adjuster_id),
    left_over: fence.left_over_toward(high.adjuster_id),
  }
}

fn Side.new(db: State, field: Field) -> Side {
  Field { square, adjuster_id, loss, .. } = field
  Side { square, adjuster_id, adjuster: account.name_of(db, adjuster_id), loss }
}

spec fn Side.is_of(self, field: Field) -> Bool {
  @square == field.square and @adjuster_id == field.adjuster_id and @loss == field.loss
}

pub fn largest_first(db: State, found: [Fence]) -> List<Step> {
  claim is_permutation(result, found.map(fence => Step(db, fence)))

  found.map(fence => Step(db, fence)).sorted_by(step => (-step.points, step.high.square))
}
