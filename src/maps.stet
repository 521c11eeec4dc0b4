// A storm's map, with as much on it as the user may see.
import server/backend { User }
import ../share/grid { Square }
import ./access
import ./account
import ./reports { Report }
import ./review { Review }
import ./state { Standing, State }
import ./steps { Step }
import ./storms { StormDetails }

pub data MappedField { square: Square, report: Report, adjuster_id: Text, adjuster: Text }

pub data StormMap {
  details: StormDetails,
  standing: Standing,
  fields: List<MappedField>,
  taken: List<Square>,  // The squares whose estimates are hidden from this user.
  steps: List<Step>,
  review: Review?,
}

export query of_storm(user: User, db: State, storm_id: Text) -> StormMap {
  details = StormDetails(access.storm(db, storm_id))
  var fields = List<MappedField>(), taken = List<Square>()
  for row in db.estimates.all().under(storm_id) {
    (square, adjuster_id) = (row.key().1, row.value().owner)
    if access.estimate(db, user, storm_id, square) is some(estimate) {
      adjuster = account.name_of(db, adjuster_id)
      fields.push(MappedField { square, report: Report(estimate), adjuster_id, adjuster })
    } else {
      taken.push(square)
    }
  }

  found = access.fences_seen(db, user, storm_id)
  StormMap {
    details,
    standing: access.standing(db, user, storm_id),
    fields,
    taken,
    steps: steps.largest_first(db, found),
    review: review.of_storm(db, user, storm_id, found),
  }
}
