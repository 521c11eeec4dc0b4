import ./reports { at }

fn field(label: Str, adjuster_id: Str, crop: Crop = :wheat, storm_id: Str = "hail") -> Field {
  Field { storm_id, square: at(label), adjuster_id, crop, loss: 50 }
}

fn labels(fields: [Field]) -> List<Text> {
  find(fields).map(fence => "{fence.near.square}-{fence.far.square}").sorted()
}

expect labels([]).is_empty()

test "a field is compared on each of its four sides, and at none of its corners" {
  ring = ["C3", "B3", "A3", "C2", "A2", "C1", "B1", "A1"].map(label => field(label, "bo"))
  expect labels(ring + [field("B2", "ann")]) == ["A2-B2", "B1-B2", "B2-B3", "B2-C2"]
}

test "nothing is compared across a gap, a crop, a storm or the map's edge, or with oneself" {
  (a, b) = each(
    (field("A1", "ann"), field("C1", "bo")),
    (field("A1", "ann"), field("B1", "bo", crop: :durum)),
    (field("A1", "ann"), field("B1", "bo", storm_id: "other")),
    (field("Z1", "ann"), field("A2", "bo")),
    (field("Z40", "ann"), field("Z1", "bo")),
    (field("A1", "ann"), field("B1", "ann")),
  )

  expect labels([a, b]).is_empty()
}

type Small = Int where 1 <= it <= 3

test "each fence is found exactly once" (drawn: List<(Small, Small, Small, Bool)>) {
  var by_square = Map<Square, Field>()
  for (row, column, adjuster, is_oats) in drawn {
    square = Square { row, column }
    by_square[square] = field("{square}", "{adjuster}", if is_oats { :oats } else { :wheat })
  }

  var expected = List<Text>()
  for here, a in by_square {
    for there, b in by_square {
      offset = (there.row - here.row, there.column - here.column)
      if offset is (0, 1) | (1, 0) and a.crop == b.crop and a.adjuster_id != b.adjuster_id {
        expected.push("{here}-{there}")
      }
    }
  }

  expect labels(by_square.values()) == expected.sorted()
}
