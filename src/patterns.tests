import ../share/crops { Loss }
import ../share/grid { Square }
import ./fences { Field }

expect judge([]) is :too_few
expect judge([40, 40]) is :too_few
expect judge([1, 1, 1]) is :pattern
expect judge([20, 20, each(0, -1)]) is :mixed
expect judge([20, 20, 20, -1]) is :mixed
expect judge([20, 20, 20, 20, each(0, -1)]) is :pattern

// One large step the other way outweighs four small ones.
expect judge([1, 1, 1, 1, each(-4, -60)]) is :mixed

expect not are_firm([]) and not are_firm([90, 90])
expect are_firm([5, 5, 5]) and not are_firm([5, 5, 4.5])
expect not are_firm([20, 20, 20, each(0, -0.5)])
expect are_firm([20, 20, 20, 20, each(0, -55)]) and not are_firm([20, 20, 20, 20, -55.5])

// These average 4.95, which is shown as 5.0.
expect not are_firm([4.5] + List.filled(9, points.whole(5)))

// Makes a fence of each meeting, which has the west side's adjuster and loss, and then the east's.
fn fences_of(meetings: [(Text, Loss, Text, Loss)]) -> List<Fence> {
  var fields = List<Field>()
  for index, (west_id, west_loss, east_id, east_loss) in meetings {
    square = Square { row: 1, column: 1 }
    west = Field { storm_id: "{index}", square, adjuster_id: west_id, crop: :oats, loss: west_loss }
    fields.push(west)
    fields.push(Field {
      ..west,
      square: square.east() else never,
      adjuster_id: east_id,
      loss: east_loss,
    })
  }

  fences.find(fields)
}

fn summaries(meetings: [(Text, Loss, Text, Loss)]) -> List<Text> {
  pairs_in(fences_of(meetings)).map(pair => {
    "{pair.higher_id} over {pair.lower_id} {pair.gaps().map(gap => "{gap}").join(",")} {pair.verdict().name}"
  })
}

test "a pattern follows the adjuster, whichever side of the fence they're on" {
  expect summaries([("ann", 10, "bo", 30), ("bo", 55, "ann", 50), ("ann", 0, "bo", 100)])
    == ["bo over ann 20,5,100 pattern"]
}

test "damage that just rises to the east isn't a pattern" {
  expect summaries([("ann", 10, "bo", 30), ("bo", 30, "ann", 40), ("ann", 40, "bo", 60)])
    == ["bo over ann 20,-10,20 mixed"]
}

test "fences with different people don't add up to a pattern" {
  expect summaries([("ann", 50, "bo", 45), ("ann", 50, "cy", 10), ("ann", 50, "bo", 40)])
    == ["ann over cy 40 too_few", "ann over bo 5,10 too_few"]
}

test "patterns are listed first, and the widest first" {
  var meetings: List<(Text, Loss, Text, Loss)> = [("ed", 100, "ann", 0)]
  for _ in 0..3 { meetings += [("ann", 12, "bo", 10), ("cy", 10, "di", 19)] }
  expect summaries(meetings)
    == ["di over cy 9,9,9 pattern", "ann over bo 2,2,2 pattern", "ed over ann 100 too_few"]
}

type Person = ann | bo | cy

test "whoever is named higher in a pattern really was, and nobody who was is missed" (
  drawn: List<(Person, Loss, Person, Loss)>,
) {
  meetings = drawn.map(((west, a, east, b)) => (Text(west.name), a, Text(east.name), b))
  pairs = pairs_in(fences_of(meetings))
  for one in Person.all {
    for other in Person.all.filter(it => it != one) {
      var gaps = List<Int>()
      for (west, west_loss, east, east_loss) in drawn {
        if (west, east) == (one, other) { gaps.push(west_loss - east_loss) }
        if (east, west) == (one, other) { gaps.push(east_loss - west_loss) }
      }

      not_higher = gaps.count(gap => gap <= 0)
      is_expected = gaps.size >= 3 and not_higher <= gaps.size / 5 and gaps.sum() > 0
      named = pairs.filter(pair => pair.higher_id == one.name and pair.lower_id == other.name)
      expect named.count(pair => pair.verdict() is :pattern) == if is_expected { 1 } else { 0 }
    }
  }
}
