// How far each adjuster has got in a storm, and what to do about one who never finishes.
import calls { Seen }
import server/backend { Staff, Tx }
import ./access
import ./pairs { Adjuster }
import ./state { FieldKey, State }

pub data Progress { adjuster: Adjuster, field_count: Int, final_at: Moment? }

// Gives everyone who has a field in the storm, even a voided one, with the unfinished first.
pub fn in_storm(db: State, storm_id: Str) -> List<Progress> {
  on_map = db.estimates.all().under(storm_id).map(row => row.value().owner)
  ids = Set.of(on_map + db.voided.all().under(storm_id).keys().map(key => key.2))
  crew = ids.keys().map(id => Progress {
    adjuster: Adjuster(db, id),
    field_count: db.field_count(storm_id, id),
    final_at: db.finals.get((storm_id, id)),
  })

  crew.sorted_by(progress => (progress.final_at is not none, progress.adjuster.name[..]))
}

// Without this, someone who had left would keep their squares from everyone else for good. `seen`
// is how many drafts the supervisor saw.
export mutation clear_drafts(
  _: Staff,
  edit db: State,
  edit tx: Tx,
  storm_id: Text,
  adjuster_id: Text,
  seen: Seen<Int>,
) {
  // All of that adjuster's drafts in that storm go, and nothing else does.
  claim if succeeds {
    every key: FieldKey {
      was = (old db).estimates.row(key)
      if key.0 == storm_id and was?.owner == adjuster_id {
        db.estimates.row(key) is none
      } else {
        identical(db.estimates.row(key), was)
      }
    }
  }

  access.check_may_supervise(db, storm_id, tx.user_id, tx.role)
  if db.is_final(storm_id, adjuster_id) {
    fail calls.invalid("They've made their estimates final, so those stay.")
  }

  seen.check_unchanged(
    db.field_count(storm_id, adjuster_id),
    "They're still working on this storm.",
  )
  db.remove_estimates_of(storm_id, adjuster_id)
}
