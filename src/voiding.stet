// A supervisor takes a wrong final estimate off the map, which frees its square.
import calls { Seen }
import server/backend { Staff, Tx, User }
import server/private_rows { Private }
import ../share/grid { Square }
import ./access
import ./account
import ./look_lists { Look }
import ./pairs { Adjuster }
import ./reports { Report }
import ./state { FieldKey, Reason, State, Voided, VoidedKey }

// `seen` is the id of the adjuster whose estimate the supervisor saw.
export mutation void(
  _: Staff,
  edit db: State,
  edit tx: Tx,
  storm_id: Text,
  square: Square,
  seen: Seen<Text>,
  reason: Reason,
) {
  // It's the estimate that they saw, and it's kept with their reason.
  claim if succeeds {
    (old db).estimates.row((storm_id, square))?.owner == seen.value
      and access.saved_estimate(old db, storm_id, square) is some(saved)
      and access.saved_voided(db, (storm_id, square, seen.value)) == (saved, reason)
  }

  // No other square loses anything.
  claim db.estimates.differs_only_at((old db).estimates, (storm_id, square))
  claim db.second_looks.differs_only_at((old db).second_looks, (storm_id, square))

  // Nobody gets to see a storm's estimates by it, and nobody gets to report again.
  claim every id: Text {
    every person: User {
      access.sees_neighbors(db, person, id) == access.sees_neighbors(old db, person, id)
    }
  }

  if_none = calls.invalid("{square} has no final estimate. It may have been voided already.")
  estimate = access.final_estimate_as_seen(db, tx, storm_id, square, seen, if_none)
  key: FieldKey = (storm_id, square)
  adjuster_id = estimate.owner
  db.voided.insert((storm_id, square, adjuster_id), Voided {
    estimate,
    finding: db.findings.get(key),
    by_id: tx.user_id,
    at: tx.now,
    reason: Private(adjuster_id, reason),
  })

  db.estimates.remove(key)
  db.second_looks.remove(key)
  db.findings.remove(key)
}

pub data VoidedField {
  square: Square,
  adjuster: Adjuster,
  report: Report,
  voided_by: Text,
  at: Moment,
  reason: Reason,
  look: Look?,
}

// Returns none if the user may not see it.
fn VoidedField.of(db: State, user: User, key: VoidedKey) -> VoidedField? {
  claim (result is not none) == access.may_see_voided(db, user, key)
  claim if result is some(field) {
    field.square == key.1
      and field.adjuster.id == key.2
      and access.saved_voided(db, key) == (field.report.to_estimate(), field.reason)
  }

  (estimate, reason) = try access.voided_estimate(db, user, key)
  row = try db.voided.get(key)
  VoidedField {
    square: key.1,
    adjuster: Adjuster(db, key.2),
    report: Report(estimate),
    voided_by: account.name_of(db, row.by_id),
    at: row.at,
    reason,
    look: look_lists.at_voided(db, user, key),
  }
}

// Gives those that the user may see, with the latest to be voided first.
pub fn in_storm(db: State, user: User, storm_id: Str) -> List<VoidedField> {
  spec keys = db.voided.all().under(storm_id).keys()
  claim is_permutation(result, keys.filter_map(key => VoidedField.of(db, user, key)))

  shown = db.voided.all().under(storm_id).keys().filter_map(key => VoidedField.of(db, user, key))
  shown.sorted_by(field => field.at).reversed()
}
