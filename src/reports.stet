// An adjuster's own estimates. Nothing here reads anyone else's, so no answer or refusal can give
// one away.
import calls { Edit, Seen }
import server/backend { Tx, User }
import server/private_rows { Private }
import ../share/crops { Crop, Loss, Note }
import ../share/grid { Square }
import ./access
import ./state { Estimate, State }

// An estimate as the page sends and shows it.
pub data Report { crop: Crop, loss: Loss, note: Note = "" }

pub fn Report.new(estimate: Estimate) -> Report {
  Report { crop: estimate.crop, loss: estimate.loss, note: estimate.note }
}

pub fn Report.to_estimate(self) -> Estimate {
  claim result.crop == @crop and result.loss == @loss and result.note == @note

  Estimate { crop: @crop, loss: @loss, note: @note }
}

export mutation add(user: User, edit db: State, storm_id: Text, square: Square, report: Report) {
  // Whoever can't see the neighbors may report any free square on the map.
  spec is_on_map = (old db).storms.row(storm_id) is some(it)
    and square.column <= it.columns
    and square.row <= it.rows
  spec is_free = (old db).estimates.row((storm_id, square)) is none
  claim succeeds == (is_on_map and is_free and not access.sees_neighbors(old db, user, storm_id))
  claim if succeeds {
    access.saved_estimate(db, storm_id, square) == report.to_estimate()
  }

  claim db.estimates.differs_only_at((old db).estimates, (storm_id, square))

  storm = access.storm(db, storm_id)
  access.check_may_report(db, user, storm_id)
  if not storm.covers(square) { fail calls.invalid("{square} isn't on this storm's map.") }

  if db.adjuster_at(storm_id, square) is some(adjuster_id) {
    who = if adjuster_id == user.id { "You have" } else { "Another adjuster has" }
    fail calls.invalid("{who} already reported {square}.")
  }

  db.estimates.insert((storm_id, square), Private(user.id, report.to_estimate()))
}

export mutation change(
  user: User,
  edit db: State,
  storm_id: Text,
  square: Square,
  edited: Edit<Report>,
) -> Report {
  claim if succeeds {
    access.saved_estimate(db, storm_id, square) == result.to_estimate()
  }

  claim db.estimates.differs_only_at((old db).estimates, (storm_id, square))

  report = edited.over(Report(access.own_draft(db, user, storm_id, square)))
  db.estimates.put((storm_id, square), Private(user.id, report.to_estimate()))
  report
}

export mutation remove(
  user: User,
  edit db: State,
  storm_id: Text,
  square: Square,
  seen: Seen<Report>,
) {
  claim if succeeds { db.estimates.row((storm_id, square)) is none }
  claim db.estimates.differs_only_at((old db).estimates, (storm_id, square))

  seen.check_unchanged(Report(access.own_draft(db, user, storm_id, square)))
  db.estimates.remove((storm_id, square))
}

// `seen` has the drafts that the adjuster was looking at. There's no going back, so one that was
// added or changed on another device mustn't become final unseen.
export mutation make_final(
  user: User,
  edit db: State,
  edit tx: Tx,
  storm_id: Text,
  seen: Seen<List<(Square, Report)>>,
) {
  // Every estimate that becomes final is one that its adjuster was looking at.
  claim if succeeds {
    access.has_finished(db, storm_id, user.id) and every square: Square {
      if db.estimates.row((storm_id, square))?.owner == user.id {
        seen.value.any(
          it => it.0 == square and access.saved_estimate(db, storm_id, square) == it.1.to_estimate()
        )
      }
    }
  }

  _ = access.storm(db, storm_id)
  access.check_may_report(db, user, storm_id)
  drafts = access.own_estimates(db, user, storm_id)
  if drafts.is_empty() { fail calls.invalid("Report at least one field first.") }
  seen.check_unchanged(
    drafts.map(((square, estimate)) => (square, Report(estimate))),
    "Your drafts have changed since you saw them. Look them over, and try again.",
  )

  db.finals.insert((storm_id, user.id), tx.now)
}
