// Proves that no write to a storm's estimates gives away someone else's. Each function tries one
// write twice, changing only what's in that estimate, and compares the answers and the refusals.
// Nothing calls this code.
import calls { Edit, Seen }
import server/backend { Staff, Tx, User }
import server/private_rows { Private }
import ../share/grid { Square }
import ./access
import ./crew
import ./reports
import ./reports { Report }
import ./state { Estimate, FieldKey, State }

// Something else that the estimate at `key` might have said.
pub data Secret { key: FieldKey, other: Estimate }

fn with_secret(db: State, user_id: Str, secret: Secret) -> State {
  var changed = copy db
  if db.estimates.get(secret.key) is some(stored) and stored.owner != user_id {
    changed.estimates.put(secret.key, Private(stored.owner, secret.other))
  }

  changed
}

type Outcome<T, E> = replied(T) | refused(E)

fn outcome<T, E>(take db: State, write: fn(edit State) -> T fails E) -> Outcome<T, E> {
  // allow(lost-edit): It's a dry run.
  :replied(write(edit db) catch failure { return :refused(failure) })
}

fn is_kept<T, E>(
  db: State,
  user_id: Str,
  secret: Secret,
  write: fn(edit State) -> T fails E,
) -> ProofOnly<Bool> {
  (first, second) = (outcome(copy db, write), outcome(with_secret(db, user_id, secret), write))
  proof_only(identical(first, second))
}

pub fn in_adding(
  db: State,
  user: User,
  secret: Secret,
  at: FieldKey,
  report: Report,
) -> ProofOnly<Bool> fails nothing {
  claim result

  is_kept(db, user.id, secret, it => reports.add(user, edit it, at.0, at.1, report))
}

pub fn in_changing(
  db: State,
  user: User,
  secret: Secret,
  at: FieldKey,
  edited: Edit<Report>,
) -> ProofOnly<Bool> fails nothing {
  claim result

  is_kept(db, user.id, secret, it => reports.change(user, edit it, at.0, at.1, edited))
}

pub fn in_removing(
  db: State,
  user: User,
  secret: Secret,
  at: FieldKey,
  seen: Seen<Report>,
) -> ProofOnly<Bool> fails nothing {
  claim result

  is_kept(db, user.id, secret, it => reports.remove(user, edit it, at.0, at.1, seen))
}

pub fn in_making_final(
  db: State,
  user: User,
  edit tx: Tx,
  secret: Secret,
  storm_id: Text,
  seen: Seen<List<(Square, Report)>>,
) -> ProofOnly<Bool> fails nothing {
  claim result

  changed = with_secret(db, user.id, secret)
  (mine, mine_too) = (db.squares_of(storm_id, user.id), changed.squares_of(storm_id, user.id))
  proof same_members_sorted(mine, mine_too, (a, b) => a < b)
  (drafts, drafts_too) =
    (access.own_estimates(db, user, storm_id), access.own_estimates(changed, user, storm_id))
  prove every i, square in mine {
    drafts[i].0 == square and drafts_too[i].0 == square and drafts[i].1 == drafts_too[i].1
  }

  prove identical(drafts, drafts_too)
  is_kept(db, user.id, secret, it => reports.make_final(user, edit it, edit tx, storm_id, seen))
}

pub fn in_clearing(
  db: State,
  staff: Staff,
  edit tx: Tx,
  secret: Secret,
  storm_id: Text,
  adjuster_id: Text,
  seen: Seen<Int>,
) -> ProofOnly<Bool> fails nothing {
  claim result

  is_kept(
    db,
    staff.id,
    secret,
    it => crew.clear_drafts(staff, edit it, edit tx, storm_id, adjuster_id, seen),
  )
}
