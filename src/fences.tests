import ../share/grid { Column, Row }
import ./helpers/requests { at }

fn field(label: Str, adjuster_id: Str, crop: Crop = :wheat, storm_id: Str = "hail") -> Field {
  Field { storm_id, square: at(label), adjuster_id, crop, loss: 50 }
}

fn labels(fields: [Field]) -> List<Text> {
  find(fields).map(fence => "{fence.near.square}-{fence.far.square}").sorted()
}

expect labels([]).is_empty()

test "a field is compared on each of its four sides, and at none of its corners" {
  ring = ["C3", "B3", "A3", "C2", "A2", "C1", "B1", "A1"].map(label => field(label, "bo"))
  expect labels(ring + [field("B2", "ann")]) == ["A2-B2", "B1-B2", "B2-B3", "B2-C2"]
}

test "nothing is compared across a gap, a crop, a storm or the map's edge, or with oneself" {
  (a, b) = each(
    (field("A1", "ann"), field("C1", "bo")),
    (field("A1", "ann"), field("B1", "bo", crop: :durum)),
    (field("A1", "ann"), field("B1", "bo", storm_id: "other")),
    (field("Z1", "ann"), field("A2", "bo")),
    (field("Z40", "ann"), field("Z1", "bo")),
    (field("A1", "ann"), field("B1", "ann")),
  )

  expect labels([a, b]).is_empty()
}

type Small = Int where 1 <= it <= 3

test "each fence is found exactly once" (drawn: List<(Small, Small, Small, Bool)>) {
  var by_square = Map<Square, Field>()
  for (row, column, adjuster, is_oats) in drawn {
    square = Square { row, column }
    by_square[square] = field("{square}", "{adjuster}", if is_oats { :oats } else { :wheat })
  }

  var expected = List<Text>()
  for here, a in by_square {
    for there, b in by_square {
      offset = (there.row - here.row, there.column - here.column)
      if offset is (0, 1) | (1, 0) and a.crop == b.crop and a.adjuster_id != b.adjuster_id {
        expected.push("{here}-{there}")
      }
    }
  }

  expect labels(by_square.values()) == expected.sorted()
}

test "a slope comes from the same line and storm, and stops at the map's edges" {
  (near, far, beside) =
    each(("A1", "B1", "A2"), ("Y40", "Z40", "Y39"), ("A1", "A2", "B2"), ("Z39", "Z40", "Y40"))
  elsewhere = ["C1", "X40", "A3", "Z38"].flat_map(label => [
    field(label, "ann", storm_id: "x"),
    field(label, "bo", storm_id: "y"),
  ])
  fields = [field(near, "ann"), field(far, "bo"), field(beside, each("ann", "bo"))] + elsewhere
  [fence] =
    find(fields).filter(it => it.near.square == at(near) and it.far.square == at(far)) else never
  expect fence.slope is none and fence.left_over_toward("bo") is none
}

type Fade = Int where -4 <= it <= 4
type Bias = Int where -10 <= it <= 10

test "under an even fade, what's left over is just how much higher one adjuster reads" (
  eastward: Fade,
  southward: Fade,
  bias: Bias,
  is_bos: [Bool; 16],
) {
  fields = List.filled_by(16, index => {
    square = Square { row: index / 4 + 1, column: index % 4 + 1 }
    loss = 50 + square.column * eastward + square.row * southward
    (adjuster_id, extra) = if is_bos[index] { ("bo", Int(bias)) } else { ("ann", 0) }
    Field { storm_id: "hail", square, adjuster_id, crop: :wheat, loss: loss + extra }
  })

  for fence in find(fields).filter(it => it.slope is not none) {
    expect fence.left_over_toward("bo") == points.whole(bias)
    expect fence.left_over_toward("ann") == points.whole(-bias)
  }
}
