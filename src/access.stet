// Who may see and do what. Queries and mutations get their rows from these functions, and don't
// test the user themselves.
import calls
import server/backend { User }
import server/private_rows
import ../share/grid { Square }
import ./roles
import ./state { Estimate, State, Storm }

// Everyone who is signed in may see every storm's name, date and size.
pub fn storm(db: State, id: Str) -> Storm {
  db.storms.get(id) else fail calls.not_found("There's no such storm. It may have been deleted.")
}

// ## Estimates

// Returns none if the square is empty, or if the user may not see what's there. This is the only
// way to look inside an estimate.
pub fn estimate(db: State, user: User, storm_id: Str, square: Square) -> Estimate? {
  stored = try db.estimates.get((storm_id, square))
  stored.read(private_rows.read_as(user.id))
}

pub fn check_may_report(user: User) {
  if roles.is_supervisor(user.role) {
    fail calls.forbidden("Supervisors see everyone's estimates, so they don't report fields.")
  }
}

// Returns an estimate that the user may change or remove.
pub fn own_draft(db: State, user: User, storm_id: Str, square: Square) -> Estimate {
  check_may_report(user)
  estimate(db, user, storm_id, square)
    else fail calls.not_found("You have no draft for {square}. It may have been removed.")
}
