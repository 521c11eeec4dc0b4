// Adds up second looks, to say which of a pattern's two adjusters is off.
import server/backend { User }
import ../share/grid { Square }
import ../share/points { Points }
import ./access
import ./patterns { Pair, are_firm }
import ./state { State }

// A recorded second look that found the same crop. `over` is the first estimate minus what it
// found.
pub data Recheck {
  storm_id: Text,
  square: Square,
  adjuster_id: Text,
  inspector_id: Text,
  over: Points,
}

// By the id of the adjuster who made the first estimate.
pub type Rechecks = Map<Text, List<Recheck>>

// Takes nothing from a storm that the user doesn't supervise. A voided estimate has taken its
// second look with it, so that's left out too.
pub fn rechecks_in(db: State, user: User, storm_ids: [Text]) -> Rechecks {
  claim every id, own in result {
    every it in own {
      it.adjuster_id == id and storm_ids.has(it.storm_id) and it.counts(db, user)
    }
  }

  // None is left out, and none counts twice.
  claim every it: Recheck {
    if storm_ids.has(it.storm_id) and it.counts(db, user) {
      result.get(it.adjuster_id) is some(own) and own.has(it)
    }
  }

  claim if storm_ids.all_distinct(id => id) {
    every _, own in result { own.all_distinct(it => (it.storm_id, it.square)) }
  }

  var found = List<Recheck>()
  for done, id in storm_ids {
    invariant every it: Recheck {
      found.has(it) == (storm_ids[..done].has(it.storm_id) and it.counts(db, user))
    }

    invariant if storm_ids.all_distinct(other => other) {
      found.all_distinct(it => (it.storm_id, it.square))
    }

    found += in_storm(db, user, id)
  }

  found.group_by(recheck => copy recheck.adjuster_id)
}

fn in_storm(db: State, user: User, storm_id: Str) -> List<Recheck> {
  claim every it: Recheck {
    result.has(it) == (it.storm_id == storm_id and it.counts(db, user))
  }

  claim result.all_distinct(it => it.square)

  if not access.may_supervise(db, user, storm_id) { return [] }
  keys = db.findings.all().under(storm_id).keys()
  prove keys.all_distinct(key => key.1)
  prove every it: Recheck {
    if it.storm_id == storm_id and it.counts(db, user) {
      keys.has((storm_id, it.square)) and Recheck.at(db, user, storm_id, it.square) == it
    }
  }

  keys.filter_map(((_, square)) => Recheck.at(db, user, storm_id, square))
}

fn Recheck.at(db: State, user: User, storm_id: Str, square: Square) -> Recheck? {
  claim if result is some(it) { it.storm_id == storm_id and it.square == square }

  first = try access.estimate(db, user, storm_id, square)
  second = (try access.finding(db, user, storm_id, square)).estimate
  if second.crop != first.crop { return none }
  Recheck {
    storm_id,
    square,
    adjuster_id: try db.adjuster_at(storm_id, square),
    inspector_id: try db.findings.get((storm_id, square))?.owner,
    over: points.whole(first.loss - second.loss),
  }
}

// How one adjuster's first estimates compare with the second looks that count. They're off if
// those point the way that the pattern does: high for its higher adjuster, and low for its lower.
pub data Reading { look_count: Int, average_over: Points?, is_off: Bool }
pub data Readings { higher: Reading, lower: Reading }

// Only a pattern has them.
pub fn Readings.of(pair: Pair, rechecks: Rechecks) -> Readings? {
  spec higher = counted(rechecks, pair.higher_id, pair.lower_id)
  spec lower = counted(rechecks, pair.lower_id, pair.higher_id)
  claim (result is not none) == patterns.is_consistently_higher(pair.higher_id, pair.fences)
  claim if result is some(it) {
    it.higher.look_count == higher.size
      and it.lower.look_count == lower.size
      and it.higher.is_off == patterns.is_firm(higher.map(look => look.over.units))
      and it.lower.is_off == patterns.is_firm(lower.map(look => -look.over.units))
  }

  // Nobody is said to be off unless three looks by third parties found them so.
  claim if result?.higher.is_off == true { higher.count(look => look.over > 0) >= 3 }
  claim if result?.lower.is_off == true { lower.count(look => look.over < 0) >= 3 }

  if pair.verdict() is not :pattern { return none }
  high = amounts_over(rechecks, pair.higher_id, pair.lower_id)
  low = amounts_over(rechecks, pair.lower_id, pair.higher_id)
  Readings {
    higher: Reading(high, are_firm(high)),
    lower: Reading(low, are_firm(low.map(over => -over))),
  }
}

fn Reading.new(amounts: [Points], is_off: Bool) -> Reading {
  Reading { look_count: amounts.size, average_over: points.average(amounts), is_off }
}

// A look that the other of the two took would only show again that they differ.
fn amounts_over(rechecks: Rechecks, adjuster_id: Str, other_id: Str) -> List<Points> {
  own = rechecks.get(adjuster_id) else return []
  own.filter(recheck => recheck.inspector_id != other_id).map(recheck => recheck.over)
}

// ## What the claims go by

// Whether this is a saved second look at an estimate that's on the map, with the same crop, in a
// storm that the user supervises.
pub spec fn Recheck.counts(self, db: State, user: User) -> Bool {
  first = access.saved_estimate(db, @storm_id, @square) else return false
  second = access.saved_finding(db, @storm_id, @square)?.estimate else return false
  access.supervises(db, user, @storm_id)
    and access.may_see(db, user, @storm_id, @square)
    and db.estimates.row((@storm_id, @square))?.owner == @adjuster_id
    and db.findings.row((@storm_id, @square))?.owner == @inspector_id
    and first.crop == second.crop
    and @over.units == (first.loss - second.loss) * 10
}

spec fn counted(rechecks: Rechecks, adjuster_id: Str, other_id: Str) -> [Recheck] {
  (rechecks.get(adjuster_id) else []).filter(look => look.inspector_id != other_id)
}
