// A storm's map, with as much on it as the user may see.
import server/backend { User }
import ../share/grid { Square }
import ./access
import ./account
import ./reports { Report }
import ./state { Standing, State }
import ./storms { StormDetails }

pub data MappedField { square: Square, report: Report, adjuster: Text, is_mine: Bool }

// `taken` has the squares whose estimates are hidden from this user.
pub data StormMap {
  details: StormDetails,
  standing: Standing,
  fields: List<MappedField>,
  taken: List<Square>,
}

export query of_storm(user: User, db: State, storm_id: Text) -> StormMap {
  var map = StormMap {
    details: StormDetails(access.storm(db, storm_id)),
    standing: access.standing(db, user, storm_id),
    fields: [],
    taken: [],
  }

  for row in db.estimates.all().under(storm_id) {
    (square, adjuster_id) = (row.key().1, row.value().owner)
    if access.estimate(db, user, storm_id, square) is some(estimate) {
      map.fields.push(MappedField {
        square,
        report: Report(estimate),
        adjuster: account.name_of(db, adjuster_id),
        is_mine: adjuster_id == user.id,
      })
    } else {
      map.taken.push(square)
    }
  }

  map
}
