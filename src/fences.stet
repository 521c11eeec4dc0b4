// Finds the fences where the adjuster changes, between two fields that should have suffered alike.
import ../share/crops { Crop, Loss }
import ../share/grid { Square }
import ../share/points { Points }

pub data Field { storm_id: Text, square: Square, adjuster_id: Text, crop: Crop, loss: Loss }

// `near` is to the west or the north of `far`. `slope` is how much the loss rises from one field to
// the next on the way from `near` to `far`, and is none if the fence can't be checked.
pub type Fence { pub readonly near: Field, pub readonly far: Field, pub readonly slope: Points? }
  claim are_comparable(@near, @far) and @near.square < @far.square

// The brief's rule, word for word.
pub spec fn are_comparable(a: Field, b: Field) -> Bool {
  distance = (a.square.row - b.square.row).abs() + (a.square.column - b.square.column).abs()
  distance == 1 and a.crop == b.crop and a.storm_id == b.storm_id and a.adjuster_id != b.adjuster_id
}

// Fields, by their storm's id and their square.
type ByPlace = Map<(Text, Square), Field>

// This is the only way to make a Fence.
fn Fence.between(by_place: ByPlace, near: Field, far: Field) -> Fence? {
  claim if result is some(fence) {
    fence.has_slope_from(loss_behind(by_place, near, far), loss_behind(by_place, far, near))
  }

  is_next = near.square.east() == far.square or near.square.south() == far.square
  is_alike = near.storm_id == far.storm_id and near.crop == far.crop
  if is_next and is_alike and near.adjuster_id != far.adjuster_id {
    Fence { near, far, slope: slope_across(by_place, near, far) }
  } else {
    none
  }
}

// Each rise is between two of one adjuster's fields, so reading high or low doesn't change it.
fn slope_across(by_place: ByPlace, near: Field, far: Field) -> Points? {
  rise_before = loss_behind(by_place, near, far).map(before => near.loss - before)
  rise_after = loss_behind(by_place, far, near).map(after => after - far.loss)
  match (rise_before, rise_after) {
    (some(first), some(second)) => Points.units((first + second) * 5)
    (some(only), none) | (none, some(only)) => points.whole(only)
    (none, none) => none
  }
}

// The loss one square further from the fence than `side`, if that has the same adjuster and crop.
fn loss_behind(by_place: ByPlace, side: Field, across: Field) -> Loss? {
  behind = try by_place.get((side.storm_id, try side.square.away_from(across.square)))
  if behind.adjuster_id == side.adjuster_id and behind.crop == side.crop {
    behind.loss
  } else {
    none
  }
}

// Two fences in the same place are the same fence.
pub spec fn Fence.place(self) -> (Text, Square, Square) {
  (@near.storm_id, @near.square, @far.square)
}

// How many points higher the far side's loss is.
pub fn Fence.rise(self) -> Int { @far.loss - @near.loss }

// The slope, when the fence is crossed toward this adjuster's side.
pub fn Fence.slope_toward(self, adjuster_id: Str) -> Points? {
  slope = try @slope
  if @far.adjuster_id == adjuster_id { slope } else { -slope }
}

// The part of the step toward this adjuster's side that the slope doesn't explain.
pub fn Fence.left_over_toward(self, adjuster_id: Str) -> Points? {
  step = if @far.adjuster_id == adjuster_id { @rise() } else { -@rise() }
  points.whole(step) - try @slope_toward(adjuster_id)
}

pub fn Fence.is_between(self, one_id: Str, other_id: Str) -> Bool {
  spec sides = (@near.adjuster_id, @far.adjuster_id)
  claim result == (sides == (one_id, other_id) or sides == (other_id, one_id))

  (@near.adjuster_id == one_id and @far.adjuster_id == other_id)
    or (@near.adjuster_id == other_id and @far.adjuster_id == one_id)
}

spec fn has_one_per_square(fields: [Field]) -> Bool {
  every a in fields {
    every b in fields { a == b or a.storm_id != b.storm_id or a.square != b.square }
  }
}

// Whether `field` is the next in line on `side` of the fence, and has that side's adjuster and
// crop.
pub spec fn is_behind(field: Field, side: Field, across: Field) -> Bool {
  field.square.row - side.square.row == side.square.row - across.square.row
    and field.square.column - side.square.column == side.square.column - across.square.column
    and (field.storm_id, field.adjuster_id, field.crop)
      == (side.storm_id, side.adjuster_id, side.crop)
}

pub spec fn loss_in_line(fields: [Field], side: Field, across: Field) -> Loss? {
  fields.first_where(field => is_behind(field, side, across))?.loss
}

// Rule 12, given the losses that count just before and just after the fence. Units are tenths.
pub spec fn Fence.has_slope_from(self, before: Loss?, after: Loss?) -> Bool {
  slope = @slope else return before is none and after is none
  match (before, after) {
    (some(b), some(a)) => slope.units * 2 == ((@near.loss - b) + (a - @far.loss)) * 10
    (some(b), none) => slope.units == (@near.loss - b) * 10
    (none, some(a)) => slope.units == (a - @far.loss) * 10
    (none, none) => false
  }
}

// Looks only east and south of each field, so that no fence is found twice.
pub fn find(fields: [Field]) -> List<Fence> {
  claim every fence in result { fields.has(fence.near) and fields.has(fence.far) }

  // No fence is missed.
  claim if has_one_per_square(fields) {
    every a in fields {
      every b in fields {
        if are_comparable(a, b) and a.square < b.square {
          result.any(fence => fence.near == a and fence.far == b)
        }
      }
    }
  }

  // Each slope comes from the fields in line with its fence.
  claim if has_one_per_square(fields) {
    every fence in result {
      fence.has_slope_from(
        loss_in_line(fields, fence.near, fence.far),
        loss_in_line(fields, fence.far, fence.near),
      )
    }
  }

  // None counts twice.
  claim if fields.all_distinct(field => (field.storm_id, field.square)) {
    result.all_distinct(fence => fence.place())
  }

  by_place = Map.of(fields, field => ((field.storm_id, field.square), field))
  prove if has_one_per_square(fields) {
    every side in fields {
      every across in fields {
        loss_behind(by_place, side, across) == loss_in_line(fields, side, across)
      }
    }
  }

  east = fields.filter_map(near => fence_beyond(by_place, near, near.square.east()))
  south = fields.filter_map(near => fence_beyond(by_place, near, near.square.south()))
  prove if fields.all_distinct(field => (field.storm_id, field.square)) {
    east.all_distinct(fence => fence.place())
  }

  prove if fields.all_distinct(field => (field.storm_id, field.square)) {
    south.all_distinct(fence => fence.place())
  }

  prove every fence in east { fence.near.square.row == fence.far.square.row }
  prove every fence in south { fence.near.square.row != fence.far.square.row }
  east + south
}

fn fence_beyond(by_place: ByPlace, near: Field, next: Square?) -> Fence? {
  claim if result is some(fence) { fence.near == near }

  Fence.between(by_place, near, try by_place.get((near.storm_id, try next)))
}
