// A storm's map, with as much on it as the user may see.
import server/backend { User }
import ../share/grid { Square }
import ./access
import ./account
import ./reports { Report }
import ./review { Review }
import ./slips { Slip }
import ./state { Standing, State }
import ./steps { Step }
import ./storms { StormDetails }
import ./voiding { VoidedField }

pub data MappedField { square: Square, report: Report, adjuster_id: Text, adjuster: Text }

pub data StormMap {
  details: StormDetails,
  standing: Standing,
  fields: List<MappedField>,
  taken: List<Square>,  // The squares whose estimates are hidden from this user.
  voided: List<VoidedField>,
  slips: List<Slip>,
  steps: List<Step>,
  review: Review?,
}

export query of_storm(user: User, db: State, storm_id: Text) -> StormMap {
  claim succeeds == (db.storms.row(storm_id) is not none)
  claim if succeeds { result.fields == mapped_fields(db, user, storm_id) }
  claim if succeeds { result.voided == voiding.in_storm(db, user, storm_id) }
  claim if succeeds { result.slips == slips.in_storm(db, user, storm_id) }

  // Its steps and pairs come from those fields alone.
  spec seen = access.fences_seen(db, user, storm_id)
  claim if succeeds { result.steps == steps.largest_first(db, seen) }
  claim if succeeds { result.review == review.of_storm(db, user, storm_id, seen) }

  details = StormDetails(access.storm(db, storm_id))
  squares = db.estimates.all().under(storm_id).keys().map(key => key.1)
  fields = mapped_fields(db, user, storm_id)
  shown = Set.of(fields.map(field => field.square))
  found = access.fences_seen(db, user, storm_id)
  StormMap {
    details,
    standing: access.standing(db, user, storm_id),
    fields,
    taken: squares.filter(square => not shown.has(square)),
    voided: voiding.in_storm(db, user, storm_id),
    slips: slips.in_storm(db, user, storm_id),
    steps: steps.largest_first(db, found),
    review: review.of_storm(db, user, storm_id, found),
  }
}

// Gives just the estimates that the user may see, as they were saved.
fn mapped_fields(db: State, user: User, storm_id: Str) -> List<MappedField> {
  claim every field in result {
    access.may_see(db, user, storm_id, field.square)
      and access.saved_estimate(db, storm_id, field.square) == field.report.to_estimate()
      and db.estimates.row((storm_id, field.square))?.owner == field.adjuster_id
  }

  claim every square: Square {
    if access.may_see(db, user, storm_id, square) { result.any(it => it.square == square) }
  }

  db.estimates.all().under(storm_id).keys().filter_map(((_, square)) => {
    report = Report(try access.estimate(db, user, storm_id, square))
    adjuster_id = try db.adjuster_at(storm_id, square)
    MappedField { square, report, adjuster_id, adjuster: account.name_of(db, adjuster_id) }
  })
}
