// A supervisor picks a field and sends someone else to it, who records what they find.
import calls { Seen }
import server/backend { Staff, Tx, User }
import server/private_rows { Private }
import ../share/grid { Square }
import ./access
import ./reports { Report }
import ./state { Finding, SecondLook, State }

// Here and below, `seen_adjuster` is the id of the one whose estimate the supervisor saw.
export mutation pick(
  _: Staff,
  edit db: State,
  edit tx: Tx,
  storm_id: Text,
  square: Square,
  seen_adjuster: Seen<Text>,
) {
  claim if succeeds {
    (old db).estimates.row((storm_id, square))?.owner == seen_adjuster.value
  }

  claim if succeeds {
    db.second_looks.row((storm_id, square)) == SecondLook { inspector_id: none }
  }

  claim db.second_looks.differs_only_at((old db).second_looks, (storm_id, square))

  if_none = calls.invalid("{square} has no final estimate to look at again.")
  _ = access.final_estimate_as_seen(db, tx, storm_id, square, seen_adjuster, if_none)
  if db.second_looks.has((storm_id, square)) { fail calls.invalid("{square} is already picked.") }
  db.second_looks.insert((storm_id, square), SecondLook { inspector_id: none })
}

// `seen_inspector` is who they saw had been sent, so that they don't overrule another unawares.
export mutation send(
  _: Staff,
  edit db: State,
  edit tx: Tx,
  storm_id: Text,
  square: Square,
  seen_adjuster: Seen<Text>,
  seen_inspector: Seen<Text?>,
  inspector_id: Text,
) {
  claim if succeeds {
    (old db).estimates.row((storm_id, square))?.owner == seen_adjuster.value
  }

  claim if succeeds {
    db.second_looks.row((storm_id, square))?.inspector_id == inspector_id
  }

  claim db.second_looks.differs_only_at((old db).second_looks, (storm_id, square))

  look = access.open_look(db, tx, storm_id, square, seen_adjuster)
  seen_inspector.check_unchanged(look.inspector_id)
  if tx.members.get(inspector_id)?.disabled != false {
    fail calls.invalid("That person isn't on the crew.")
  }

  if db.adjuster_at(storm_id, square) == inspector_id {
    fail calls.invalid("They made the first estimate, so send someone else.")
  }

  db.second_looks.put((storm_id, square), SecondLook { inspector_id })
}

export mutation withdraw(
  _: Staff,
  edit db: State,
  edit tx: Tx,
  storm_id: Text,
  square: Square,
  seen_adjuster: Seen<Text>,
  seen_inspector: Seen<Text?>,
) {
  claim if succeeds {
    (old db).estimates.row((storm_id, square))?.owner == seen_adjuster.value
  }

  claim if succeeds { db.second_looks.row((storm_id, square)) is none }
  claim db.second_looks.differs_only_at((old db).second_looks, (storm_id, square))

  look = access.open_look(db, tx, storm_id, square, seen_adjuster)
  seen_inspector.check_unchanged(look.inspector_id)
  db.second_looks.remove((storm_id, square))
}

export mutation record(user: User, edit db: State, storm_id: Text, square: Square, report: Report) {
  spec was_sent = (old db).second_looks.row((storm_id, square))?.inspector_id == user.id
  claim succeeds == (was_sent and (old db).findings.row((storm_id, square)) is none)
  claim if succeeds {
    access.saved_finding(db, storm_id, square) is some(saved)
      and saved.estimate == report.to_estimate()
      and saved.was_blind == not access.sees_neighbors(old db, user, storm_id)
  }

  // It never replaces the first estimate.
  claim identical(db.estimates, (old db).estimates)

  access.check_was_sent(db, user, storm_id, square)
  if db.findings.has((storm_id, square)) {
    fail calls.invalid("Your second look at {square} is already recorded.")
  }

  was_blind = access.standing(db, user, storm_id) is :reporting
  finding = Finding { estimate: report.to_estimate(), was_blind }
  db.findings.insert((storm_id, square), Private(user.id, finding))
}
