// Who may see and do what. Queries and mutations get their rows from these functions, and don't
// test the user themselves.
import calls { CallError, Seen }
import server/backend { Tx, User }
import server/private_rows { Private }
import ../share/crops { Loss }
import ../share/grid { Column, Row, Square }
import ./fences
import ./fences { Fence, Field, are_comparable }
import ./state {
  Estimate, FieldKey, Finding, Reason, SecondLook, Standing, State, Storm, Voided, VoidedKey,
}

// Everyone who is signed in may see every storm's name, date and size.
pub fn storm(db: State, id: Str) -> Storm {
  db.storms.get(id) else fail calls.not_found("There's no such storm. It may have been deleted.")
}

pub fn standing(db: State, user: User, storm_id: Str) -> Standing {
  claim (result is :supervising) == supervises(db, user, storm_id)
  claim (result is :reporting) == not sees_neighbors(db, user, storm_id)

  db.standing(storm_id, user.id, user.role)
}

// Whether the user is a supervisor with no drafts in this storm.
pub fn may_supervise(db: State, user: User, storm_id: Str) -> Bool {
  standing(db, user, storm_id) is :supervising
}

// Refuses anyone else. A mutation passes the id and the rank from its `tx`, since that's who the
// store's rules ask about.
pub fn check_may_supervise(db: State, storm_id: Str, person_id: Str, rank: Int) {
  _ = storm(db, storm_id)
  if db.standing(storm_id, person_id, rank) is not :supervising {
    fail calls.forbidden("You can't supervise this storm while you have drafts in it.")
  }
}

// Returns the estimate that a supervisor is picking, sending someone to, withdrawing the look at or
// voiding (rule 17). `seen` is the id of the adjuster whose estimate their page showed, and a newer
// one there is always someone else's. `if_none` is the refusal where there's no final estimate.
pub fn final_estimate_as_seen(
  db: State,
  tx: Tx,
  storm_id: Str,
  square: Square,
  seen: Seen<Text>,
  if_none: CallError,
) -> Private<Estimate> {
  check_may_supervise(db, storm_id, tx.user_id, tx.role)
  stored = db.estimates.get((storm_id, square)) else fail if_none
  if stored.owner == tx.user_id {
    fail calls.forbidden("{square} is your own field, so ask another supervisor.")
  }

  // This comes before `seen` is compared, so that they can't learn whose a draft is.
  if not db.is_final(storm_id, stored.owner) { fail if_none }
  seen.check_unchanged(stored.owner, "{square} has a newer estimate than the one that you saw.")
  stored
}

// The squares that the user has to leave to another supervisor, since they were promoted after
// reporting there.
pub fn own_squares(db: State, user: User, storm_id: Str) -> List<Square> {
  db.squares_of(storm_id, user.id)
}

// ## Estimates

// Returns none if the square is empty, or if the user may not see what's there. This is the only
// way to look inside an estimate that's on the map.
pub fn estimate(db: State, user: User, storm_id: Str, square: Square) -> Estimate? {
  spec owner = db.estimates.row((storm_id, square))?.owner
  spec is_owner_final = owner is some(id) and db.finals.row((storm_id, id)) is not none

  // Whoever may see an estimate gets it, just as it was saved.
  claim (result is not none) == may_see(db, user, storm_id, square)
  claim if result is not none { result == saved_estimate(db, storm_id, square) }

  // Nobody sees another's draft, or can copy a neighbor's figure. The first claim implies this, but
  // only while `may_see` is right. This one doesn't use that, and so would catch a slip in it.
  claim if result is not none and owner != user.id {
    is_owner_final and standing(db, user, storm_id) is not :reporting
  }

  stored = try db.estimates.get((storm_id, square))
  is_shared = standing(db, user, storm_id) is not :reporting and db.is_final(storm_id, stored.owner)
  if stored.owner != user.id and not is_shared { return none }
  stored.read(private_rows.read_as(stored.owner))
}

// Returns the fields in this storm whose estimates the user may see.
fn fields(db: State, user: User, storm_id: Str) -> List<Field> {
  claim every field in result { field.storm_id == storm_id and is_shown(db, user, field) }

  // None is left out, and none comes twice.
  claim every square: Square {
    if may_see(db, user, storm_id, square) { result.any(field => field.square == square) }
  }

  claim result.all_distinct(field => field.square)

  keys = db.estimates.all().under(storm_id).keys()
  prove keys.all_distinct(key => key.1)
  keys.filter_map(((_, square)) => {
    Estimate { crop, loss, .. } = try estimate(db, user, storm_id, square)
    Field { storm_id, square, adjuster_id: try db.adjuster_at(storm_id, square), crop, loss }
  })
}

// Returns the fences between those fields. Every comparison starts from here.
pub fn fences_seen(db: State, user: User, storm_id: Str) -> List<Fence> {
  claim every fence in result {
    fence.near.storm_id == storm_id and shows_both_sides(db, user, fence)
  }

  claim every fence in result { has_final_slope(db, user, fence) }
  claim misses_no_fence(db, user, storm_id, result)
  claim result.all_distinct(fence => fence.place())

  fences.find(fields(db, user, storm_id))
}

// Returns each estimate that the user has made in this storm, in order.
pub fn own_estimates(db: State, user: User, storm_id: Str) -> List<(Square, Estimate)> {
  claim every square: Square {
    if db.estimates.row((storm_id, square))?.owner == user.id {
      result.any(it => it.0 == square and saved_estimate(db, storm_id, square) == it.1)
    }
  }

  claim result.map(it => it.0) == db.squares_of(storm_id, user.id)
  claim every (square, it) in result { saved_estimate(db, storm_id, square) == it }

  db.squares_of(storm_id, user.id).map(square => {
    (square, estimate(db, user, storm_id, square) else panic("everyone sees their own estimates"))
  })
}

// Returns those estimates, or none once they're final.
pub fn own_drafts(db: State, user: User, storm_id: Str) -> List<(Square, Estimate)> {
  if standing(db, user, storm_id) is :reporting { own_estimates(db, user, storm_id) } else { [] }
}

pub fn check_may_report(db: State, user: User, storm_id: Str) {
  match standing(db, user, storm_id) {
    :reporting => {}
    :finished => fail calls.forbidden("You can see this storm's map, so your estimates are final.")
    :supervising => fail calls.forbidden("Supervisors see the whole map, so they don't report.")
  }
}

// Returns an estimate that the user may change or remove.
pub fn own_draft(db: State, user: User, storm_id: Str, square: Square) -> Estimate {
  check_may_report(db, user, storm_id)
  estimate(db, user, storm_id, square)
    else fail calls.not_found("You have no draft for {square}. It may have been removed.")
}

// ## Second looks

// Returns none if nothing is recorded, or if the user may not see it. This is the only way to look
// inside the finding for an estimate that's on the map.
pub fn finding(db: State, user: User, storm_id: Str, square: Square) -> Finding? {
  spec owner = db.findings.row((storm_id, square))?.owner
  claim (result is not none)
    == (owner == user.id or (owner is not none and supervises(db, user, storm_id)))
  claim if result is not none { result == saved_finding(db, storm_id, square) }

  // No adjuster, and nobody who can still report there, reads another's finding. This stays for the
  // same reason as the last claim of `estimate`: it would catch a slip in `supervises`.
  claim if result is not none and owner != user.id {
    db.rank_now(user.id, user.role) != 0 and standing(db, user, storm_id) is not :reporting
  }

  stored = try db.findings.get((storm_id, square))
  if stored.owner != user.id and not may_supervise(db, user, storm_id) { return none }
  stored.read(private_rows.read_as(stored.owner))
}

pub fn picked_fields(db: State, user: User, storm_id: Str) -> List<(Square, SecondLook)> {
  claim if not supervises(db, user, storm_id) { result.is_empty() }

  if not may_supervise(db, user, storm_id) { return [] }
  db.second_looks.all().under(storm_id).map(row => (row.key().1, row.value()))
}

// Returns a second look that the user may send someone to, or withdraw.
pub fn open_look(db: State, tx: Tx, storm_id: Str, square: Square, seen: Seen<Text>) -> SecondLook {
  not_picked = calls.not_found("{square} is no longer picked for a second look.")
  _ = final_estimate_as_seen(db, tx, storm_id, square, seen, not_picked)
  if db.findings.has((storm_id, square)) {
    fail calls.invalid("The second look at {square} has been recorded, so it stays.")
  }

  db.second_looks.get((storm_id, square)) else fail not_picked
}

pub fn fields_sent_to(db: State, user: User) -> List<FieldKey> {
  db.second_looks.all_with_key(it => it.inspector, user.id).keys()
}

pub fn check_was_sent(db: State, user: User, storm_id: Str, square: Square) {
  if db.second_looks.get((storm_id, square))?.inspector_id != user.id {
    fail calls.not_found(
      "You aren't down for a second look at {square}. It may have been withdrawn."
    )
  }
}

// ## Voided estimates

// Returns one with the reason that it was voided, or none if the user may not see it. This is the
// only way to look inside either.
pub fn voided_estimate(db: State, user: User, key: VoidedKey) -> (Estimate, Reason)? {
  claim (result is not none) == may_see_voided(db, user, key)
  claim if result is not none { result == saved_voided(db, key) }

  // Nobody who can still report in the storm can copy a neighbor's figure from one.
  claim if result is not none and db.voided.row(key)?.estimate.owner != user.id {
    standing(db, user, key.0) is not :reporting
  }

  Voided { estimate: stored, reason, .. } = try db.voided.get(key)
  if stored.owner != user.id and not may_supervise(db, user, key.0) { return none }
  (
    try stored.read(private_rows.read_as(stored.owner)),
    try reason.read(private_rows.read_as(reason.owner)),
  )
}

// Returns the second look that was recorded before an estimate was voided. Just those who could see
// it then get it, and this is the only way to look inside one.
pub fn voided_finding(db: State, user: User, key: VoidedKey) -> Finding? {
  spec saved = db.voided.row(key)?.finding
  claim (result is not none)
    == (saved?.owner == user.id or (saved is not none and supervises(db, user, key.0)))
  claim if result is not none and saved is some(it) {
    result == it.read(private_rows.read_as(it.owner))
  }

  stored = try db.voided.get(key)?.finding
  if stored.owner != user.id and not may_supervise(db, user, key.0) { return none }
  stored.read(private_rows.read_as(stored.owner))
}

pub fn voided_inspected_by(db: State, user: User) -> List<VoidedKey> {
  db.voided.all_with_key(it => it.inspector, user.id).keys()
}

// ## What the claims go by
// These restate NOTES.md on the saved rows themselves, and share no code with what they judge.

pub spec fn has_finished(db: State, storm_id: Str, person_id: Str) -> Bool {
  db.finals.row((storm_id, person_id)) is not none
}

pub spec fn has_field(db: State, storm_id: Str, person_id: Str) -> Bool {
  any square: Square { db.estimates.row((storm_id, square))?.owner == person_id }
}

// An admin is one too.
pub spec fn is_supervisor(db: State, user: User) -> Bool {
  (db.ranks.row(user.id) else user.role) > 0
}

// One who was promoted with drafts in a storm is still an adjuster there.
pub spec fn supervises(db: State, user: User, storm_id: Str) -> Bool {
  is_supervisor(db, user)
    and (has_finished(db, storm_id, user.id) or not has_field(db, storm_id, user.id))
}

pub spec fn sees_neighbors(db: State, user: User, storm_id: Str) -> Bool {
  has_finished(db, storm_id, user.id) or supervises(db, user, storm_id)
}

pub spec fn may_see(db: State, user: User, storm_id: Str, square: Square) -> Bool {
  owner = db.estimates.row((storm_id, square))?.owner else return false
  owner == user.id or (has_finished(db, storm_id, owner) and sees_neighbors(db, user, storm_id))
}

pub spec fn saved_estimate(db: State, storm_id: Str, square: Square) -> Estimate? {
  stored = try db.estimates.row((storm_id, square))
  stored.read(private_rows.read_as(stored.owner))
}

pub spec fn saved_finding(db: State, storm_id: Str, square: Square) -> Finding? {
  stored = try db.findings.row((storm_id, square))
  stored.read(private_rows.read_as(stored.owner))
}

pub spec fn may_see_voided(db: State, user: User, key: VoidedKey) -> Bool {
  row = db.voided.row(key) else return false
  row.estimate.owner == user.id or supervises(db, user, key.0)
}

pub spec fn saved_voided(db: State, key: VoidedKey) -> (Estimate, Reason)? {
  row = try db.voided.row(key)
  (
    try row.estimate.read(private_rows.read_as(row.estimate.owner)),
    try row.reason.read(private_rows.read_as(row.reason.owner)),
  )
}

// Whether this field has just what its adjuster saved, and so nothing from a second look.
pub spec fn is_first_estimate(db: State, field: Field) -> Bool {
  saved = saved_estimate(db, field.storm_id, field.square) else return false
  db.estimates.row((field.storm_id, field.square))?.owner == field.adjuster_id
    and saved.crop == field.crop
    and saved.loss == field.loss
}

pub spec fn is_shown(db: State, user: User, field: Field) -> Bool {
  may_see(db, user, field.storm_id, field.square) and is_first_estimate(db, field)
}

pub spec fn shows_both_sides(db: State, user: User, fence: Fence) -> Bool {
  is_shown(db, user, fence.near) and is_shown(db, user, fence.far)
}

// The loss in the next square beyond `side`, if that's a final estimate on the map which the user
// may see, and has that side's adjuster and crop.
spec fn final_loss_behind(db: State, user: User, side: Field, across: Field) -> Loss? {
  row = try Row.of(side.square.row + (side.square.row - across.square.row))
  column = try Column.of(side.square.column + (side.square.column - across.square.column))
  (storm_id, square) = (side.storm_id, Square { row, column })
  owner = try db.estimates.row((storm_id, square))?.owner
  saved = try saved_estimate(db, storm_id, square)
  is_open = has_finished(db, storm_id, owner) and may_see(db, user, storm_id, square)
  if is_open and owner == side.adjuster_id and saved.crop == side.crop { saved.loss } else { none }
}

pub spec fn has_final_slope(db: State, user: User, fence: Fence) -> Bool {
  fence.has_slope_from(
    final_loss_behind(db, user, fence.near, fence.far),
    final_loss_behind(db, user, fence.far, fence.near),
  )
}

pub spec fn misses_no_fence(db: State, user: User, storm_id: Str, found: [Fence]) -> Bool {
  every a: Field {
    every b: Field {
      are_shown = is_shown(db, user, a) and is_shown(db, user, b)
      if a.storm_id == storm_id and are_shown and are_comparable(a, b) and a.square < b.square {
        found.any(fence => fence.near == a and fence.far == b)
      }
    }
  }
}
