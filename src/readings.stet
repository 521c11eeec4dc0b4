// Adds up second looks, to say which of a pattern's two adjusters is off.
import server/backend { User }
import ../share/grid { Square }
import ../share/points { Points }
import ./access
import ./patterns { Pair, are_firm }
import ./state { State }

// A recorded second look that found the same crop. `over` is the first estimate minus what it
// found.
pub data Recheck {
  storm_id: Text,
  square: Square,
  adjuster_id: Text,
  inspector_id: Text,
  over: Points,
}

// By the id of the adjuster who made the first estimate.
pub type Rechecks = Map<Text, List<Recheck>>

// Takes nothing from a storm that the user doesn't supervise. A voided estimate has taken its
// second look with it, so that's left out too.
pub fn rechecks_in(db: State, user: User, storm_ids: [Text]) -> Rechecks {
  storm_ids.flat_map(id => in_storm(db, user, id)).group_by(recheck => copy recheck.adjuster_id)
}

fn in_storm(db: State, user: User, storm_id: Str) -> List<Recheck> {
  if not access.may_review(db, user, storm_id) { return [] }
  db.findings.all().under(storm_id).keys().filter_map(((_, square)) => {
    first = try access.estimate(db, user, storm_id, square)
    second = (try access.finding(db, user, storm_id, square)).estimate
    if second.crop != first.crop { return none }
    Recheck {
      storm_id,
      square,
      adjuster_id: try db.adjuster_at(storm_id, square),
      inspector_id: try db.findings.get((storm_id, square))?.owner,
      over: points.whole(first.loss - second.loss),
    }
  })
}

// How one adjuster's first estimates compare with the second looks that count. They're off if
// those point the way that the pattern does: high for its higher adjuster, and low for its lower.
pub data Reading { look_count: Int, average_over: Points?, is_off: Bool }
pub data Readings { higher: Reading, lower: Reading }

// Only a pattern has them.
pub fn Readings.of(pair: Pair, rechecks: Rechecks) -> Readings? {
  if pair.verdict() is not :pattern { return none }
  high = amounts_over(rechecks, pair.higher_id, pair.lower_id)
  low = amounts_over(rechecks, pair.lower_id, pair.higher_id)
  Readings {
    higher: Reading(high, are_firm(high)),
    lower: Reading(low, are_firm(low.map(over => -over))),
  }
}

fn Reading.new(amounts: [Points], is_off: Bool) -> Reading {
  Reading { look_count: amounts.size, average_over: points.average(amounts), is_off }
}

// A look that the other of the two took would only show again that they differ.
fn amounts_over(rechecks: Rechecks, adjuster_id: Str, other_id: Str) -> List<Points> {
  own = rechecks.get(adjuster_id) else return []
  own.filter(recheck => recheck.inspector_id != other_id).map(recheck => recheck.over)
}
