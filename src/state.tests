// These tests break each rule on purpose. The mutations never do, so nothing else would notice if a
// rule were weakened or removed.

import system
import ./helpers/requests { at }

with system

const noon = time.parse("2026-07-20T12:00:00Z") else never

fn day(text: Str) -> time.Date { time.Date.parse(text) else never }

fn storm(name: StormName = "Rosetown", columns: Column = 6, rows: Row = 4) -> Storm {
  Storm { name, date: day("2026-07-14"), columns, rows }
}

fn put_estimate(
  edit db: State,
  label: Str,
  adjuster_id: Str,
  storm_id: Str = "hail",
  loss: Loss = 60,
) {
  estimate = Estimate { crop: :wheat, loss, note: "" }
  db.estimates.put((storm_id, at(label)), Private(adjuster_id, estimate))
}

fn put_look(edit db: State, label: Str, inspector_id: Text?) {
  db.second_looks.put(("hail", at(label)), SecondLook { inspector_id })
}

fn put_finding(edit db: State, label: Str, inspector_id: Str, loss: Loss = 60) {
  finding = Finding { estimate: Estimate { crop: :wheat, loss, note: "" }, was_blind: true }
  db.findings.put(("hail", at(label)), Private(inspector_id, finding))
}

// Voids a field as the mutation does, but with no checks.
fn void(edit db: State, label: Str, by_id: Str) {
  key: FieldKey = ("hail", at(label))
  estimate = db.estimates.get(key) else never
  reason = Private<Reason>(estimate.owner, "Wrong square")
  row = Voided { estimate, finding: db.findings.get(key), by_id, at: noon, reason }
  db.voided.put(("hail", at(label), estimate.owner), row)
  db.estimates.remove(key)
  db.second_looks.remove(key)
  db.findings.remove(key)
}

// Ann has a draft at A1 and Di at A2, Cy has final estimates at C1, C2 and C3, and Ed at F1. Bo has
// been sent to C2 and C3, and has recorded C3. Ed's F2 was voided. An earlier release let the
// storm be opened twice, dated another in the year 26, and named Ed as Cy.
fn sample_state() -> State {
  var sample = State {}
  for (id, name) in [("cy", "Cy"), ("di", "Di"), ("ed", "Cy")] { sample.names.insert(id, name) }
  for id in ["hail", "double"] { sample.storms.insert(id, storm()) }
  sample.storms.insert("other", Storm { ..storm("Eston"), date: day("0026-07-14") })
  sample.estimates.insert(("hail", at("A1")), Private("ann", Estimate {
    crop: :oats,
    loss: 5,
    note: "",
  }))

  put_estimate(edit sample, "A2", "di")
  for label in ["C1", "C2", "C3"] { put_estimate(edit sample, label, "cy", loss: 5) }
  for label in ["C2", "C3"] { put_look(edit sample, label, "bo") }
  put_finding(edit sample, "C3", "bo", loss: 5)
  put_estimate(edit sample, "F1", "ed")
  for id in ["cy", "ed"] { sample.finals.insert(("hail", id), Moment.epoch()) }
  put_estimate(edit sample, "F2", "ed")
  void(edit sample, "F2", "sue")
  sample
}

// Returns whether the rules let this person make the edit. Only Sue has always been a supervisor.
fn is_allowed(user_id: Str, is_promoted: Bool = false, make_edit: fn(edit State)) -> Bool {
  before = sample_state()
  role: Role = if user_id == "sue" or is_promoted { :supervisor } else { :adjuster }
  var after = copy before, tx = saved_state.fake_tx(user_id, noon, role.rank())
  make_edit(edit after)
  saved_state.run_rules(before, after, edit tx)
  tx.broken_rule is none
}

test "only a supervisor can set someone else's name" {
  expect is_allowed(each("ann", "sue"), db => db.names.put("ann", "Ann"))
  expect not is_allowed("bo", db => db.names.put("ann", "Ann"))
}

test "nobody is given another's name" {
  name = each("Cy", " CY ")
  expect not is_allowed("sue", db => db.names.put(each("ann", "di"), name))
  expect is_allowed("sue", db => db.names.put(each("cy", "ed"), name))
}

test "only a supervisor opens, changes or deletes a storm" {
  id = each("hail", "new")
  expect is_allowed("sue", db => db.storms.put(id, storm("Biggar")))
  expect not is_allowed("ann", db => db.storms.put(id, storm("Biggar")))
  expect not is_allowed("ann", db => db.storms.remove("hail"))
}

test "no storm is given another's name and date" {
  id = each("new", "other")
  expect not is_allowed("sue", db => db.storms.put(id, storm(each("Rosetown", " ROSETOWN "))))
  expect is_allowed("sue", db => db.storms.put(id, Storm { ..storm(), date: day("2026-07-15") }))
  expect is_allowed("sue", db => db.storms.put("double", storm(columns: 9)))
}

test "a storm is given a date from 2000 to today" {
  id = each("new", "hail", "other")
  for (date, may) in [
    ("0026-07-01", false),
    ("1999-12-31", false),
    ("2000-01-01", true),
    ("2026-07-21", true),  // It has begun in Kiribati.
    ("2026-07-22", false),
  ] {
    expect is_allowed("sue", db => db.storms.put(id, Storm { ..storm(), date: day(date) })) == may
  }

  expect is_allowed("sue", db => _ = db.storms.update("other", it => { it.columns = 9 }))
}

test "nobody writes or changes another's estimate, though a supervisor may clear one" {
  expect is_allowed("ann", db => put_estimate(edit db, each("A1", "B1"), "ann"))
  expect is_allowed(each("ann", "sue"), db => db.estimates.remove(("hail", at("A1"))))
  expect not is_allowed(each("bo", "sue"), db => put_estimate(edit db, each("A1", "B1"), "ann"))
  expect not is_allowed("bo", db => put_estimate(edit db, "A1", "bo"))
  expect not is_allowed("bo", db => db.estimates.remove(("hail", at("A1"))))
}

test "every field is on its storm's map" {
  expect is_allowed("ann", db => put_estimate(edit db, "F4", "ann"))
  expect not is_allowed("ann", db => put_estimate(edit db, each("G4", "F5"), "ann"))
  expect not is_allowed("ann", db => put_estimate(edit db, "B1", "ann", storm_id: "unknown"))
}

test "a map that has fields doesn't shrink or go" {
  expect not is_allowed("sue", db => db.storms.put("hail", each(storm(columns: 5), storm(rows: 3))))
  expect not is_allowed("sue", db => db.storms.remove("hail"))
}

test "nobody writes an estimate while they can see others'" {
  expect is_allowed("bo", db => put_estimate(edit db, "B1", "bo"))
  expect not is_allowed("sue", db => put_estimate(edit db, "B1", "sue"))
}

test "final is final" {
  expect not is_allowed("cy", db => put_estimate(edit db, each("C1", "D1"), "cy"))
  expect not is_allowed(each("cy", "sue"), db => db.estimates.remove(("hail", at("C1"))))
  expect not is_allowed(each("cy", "sue"), db => db.finals.remove(("hail", "cy")))
}

test "nobody makes another's drafts final" {
  expect is_allowed("ann", db => db.finals.put(("hail", "ann"), Moment.epoch()))
  expect not is_allowed(each("bo", "sue"), db => db.finals.put(("hail", "ann"), Moment.epoch()))
  expect not is_allowed("ann", db => db.finals.put(("hail", "bo"), Moment.epoch()))
}

test "only a supervisor picks a field, and only a final one" {
  expect is_allowed("sue", db => put_look(edit db, "C1", none))
  expect not is_allowed("sue", db => put_look(edit db, each("A1", "B1"), none))
  expect not is_allowed("ann", db => put_look(edit db, each("C1", "C2"), "ann"))
  expect not is_allowed("cy", db => db.second_looks.remove(("hail", at("C2"))))
}

test "nobody decides the second look at their own field" {
  (id, may) = each(("cy", false), ("bo", true))
  expect is_allowed(id, is_promoted: true, db => put_look(edit db, each("C1", "C2"), "ann")) == may
  expect is_allowed(id, is_promoted: true, db => db.second_looks.remove(("hail", at("C2")))) == may
}

test "nobody is sent to their own field" {
  label = each("C1", "C2")
  expect is_allowed("sue", db => put_look(edit db, label, "ann"))
  expect not is_allowed("sue", db => put_look(edit db, label, "cy"))
}

test "only the person who was sent records a result" {
  expect is_allowed("bo", db => put_finding(edit db, "C2", "bo"))
  expect not is_allowed("bo", db => put_finding(edit db, "C1", "bo"))
  expect not is_allowed("bo", db => put_finding(edit db, "C2", "sue"))
  expect not is_allowed("sue", db => put_finding(edit db, "C2", each("sue", "bo")))
}

test "a recorded second look is never changed or lost" {
  expect is_allowed("sue", db => db.second_looks.remove(("hail", at("C2"))))
  expect not is_allowed("sue", db => db.second_looks.remove(("hail", at("C3"))))
  expect not is_allowed("sue", db => put_look(edit db, "C3", "ann"))
  expect not is_allowed("bo", db => put_finding(edit db, "C3", "bo"))
  expect not is_allowed("bo", db => db.findings.remove(("hail", at("C3"))))
}

test "someone who was promoted does a supervisor's work in a storm unless they have drafts there" {
  (id, may) = each(("ann", false), ("bo", true), ("cy", true))
  expect is_allowed(id, is_promoted: true, db => db.storms.put("hail", storm(columns: 9))) == may
  expect is_allowed(id, is_promoted: true, db => put_look(edit db, "F1", none)) == may
  expect is_allowed(id, is_promoted: true, db => db.estimates.remove(("hail", at("A2")))) == may
  expect is_allowed(id, is_promoted: true, db => db.storms.put("new", storm("Biggar")))
}

// ## Voiding

test "only a supervisor voids, and never a draft or their own" {
  label = each("C1", "C2", "C3")
  expect is_allowed("sue", db => void(edit db, label, "sue"))
  expect is_allowed("ed", is_promoted: true, db => void(edit db, label, "ed"))
  expect not is_allowed("ed", db => void(edit db, label, "ed"))
  expect not is_allowed("ann", is_promoted: true, db => void(edit db, label, "ann"))
  expect not is_allowed("cy", is_promoted: true, db => void(edit db, label, "cy"))
  expect not is_allowed("sue", db => void(edit db, "A1", "sue"))
}

test "a voided estimate is never changed or lost" {
  key: VoidedKey = ("hail", at("F2"), "ed")
  expect not is_allowed(each("ed", "sue"), db => db.voided.remove(key))
  expect not is_allowed("sue", db => _ = db.voided.update(key, row => { row.by_id = "bo" }))
}

type Slip = figure | no_finding | voider | time | reader

test "a voided estimate is kept as it was, with who and when" {
  slip = each(Slip.all)
  expect not is_allowed("sue", db => {
    void(edit db, "C3", "sue")
    _ = db.voided.update(("hail", at("C3"), "cy"), row => match slip {
      :figure => row.estimate = Private("cy", Estimate { crop: :wheat, loss: 6, note: "" })
      :no_finding => row.finding = none
      :voider => row.by_id = "bo"
      :time => row.at = Moment.epoch()
      :reader => row.reason = Private<Reason>("bo", "Wrong square")
    })
  })
}

test "voiding leaves nothing on the square" {
  left = each("estimate", "look", "finding")
  expect not is_allowed("sue", db => {
    void(edit db, "C3", "sue")
    if left == "estimate" { put_estimate(edit db, "C3", "cy", loss: 5) }
    if left == "look" { put_look(edit db, "C3", "bo") }
    if left == "finding" { put_finding(edit db, "C3", "bo", loss: 5) }
  })
}

// ## Roles

// Hashing reads its options from an open store.
fn any_password() -> members.PasswordHash {
  with saved_state.Store = database.open_in("data", store_options) {
    members.hash_password("a-password", database)
  }
}

// Returns the rule that's broken if a person of role `by` gives Sue a role and edits the tables.
// `was` is her saved rank. She has no fields, and nobody has any in the storm "new".
fn broken_by(
  by: Role,
  given: Role?,
  was: Role? = :supervisor,
  has_accepted: Bool = true,
  make_edit: fn(edit State, Str),
) -> Text? {
  var tx = saved_state.fake_tx("boss", Moment.epoch(), by.rank())
  password = if has_accepted { any_password() } else { members.no_password() }
  sue_id = members.add_account(edit tx, "sue@example.com", password, database).to_member().id
  var before = sample_state()
  before.storms.insert("new", storm())
  if was is some(role) { before.ranks.put(sue_id, role.rank()) }
  var after = copy before
  if given is some(role) {
    members.set_role(edit tx, sue_id, role.rank(), members.allowed_by_app(), database)
  }

  make_edit(edit after, sue_id)
  saved_state.run_rules(before, after, edit tx)
  tx.broken_rule.map(rule => Text(rule.text()))
}

test "a saved rank changes just when the account's role does" {
  rule = "a saved rank changes just when the account's role does"
  expect broken_by(:admin, :admin, (db, sue) => db.ranks.put(sue, 5)) is none
  expect broken_by(:admin, :admin, (_, _) => {}) == rule
  expect broken_by(:admin, none, (db, sue) => db.ranks.put(sue, 5)) == rule
  expect broken_by(:admin, none, (db, sue) => db.ranks.remove(sue)) == rule
  expect broken_by(:admin, :admin, (db, sue) => db.ranks.put(sue, 2)) == rule
}

test "only an admin changes a role" {
  expect broken_by(each(Role.adjuster, :supervisor), :admin, (db, sue) => db.ranks.put(sue, 5))
    == "only an admin changes a role"
}

fn demote(edit db: State, id: Str, final_in: [Str]) {
  db.ranks.put(id, Role.adjuster.rank())
  for storm_id in final_in { db.finals.put((storm_id, id), Moment.epoch()) }
}

test "a demoted supervisor can't report where they could see" {
  was: Role? = each(some(Role.supervisor), some(Role.admin), none)
  expect broken_by(:admin, :adjuster, was: was, (db, sue) => demote(edit db, sue, ["hail"])) is none
  expect broken_by(:admin, :adjuster, was: was, (db, sue) => demote(edit db, sue, []))
    == "a demoted supervisor can't report where they could see"
  expect broken_by(:admin, :adjuster, has_accepted: false, (db, sue) => demote(edit db, sue, []))
    is none
}

test "nobody is final with no field, unless they were demoted" {
  expect not is_allowed(each("bo", "sue"), db => db.finals.put(("hail", "bo"), Moment.epoch()))
  expect not is_allowed("sue", db => db.finals.put(("hail", "sue"), Moment.epoch()))
  expect not is_allowed("ann", db => {
    db.estimates.remove(("hail", at("A1")))
    db.finals.put(("hail", "ann"), Moment.epoch())
  })

  rule = "nobody is final with no field, unless they were demoted"
  expect broken_by(:admin, :adjuster, (db, sue) => demote(edit db, sue, ["hail", "new"])) == rule
  expect broken_by(:admin, :adjuster, was: :adjuster, (db, sue) => demote(edit db, sue, ["hail"]))
    == rule
  expect broken_by(:admin, :admin, (db, sue) => {
    db.ranks.put(sue, Role.admin.rank())
    db.finals.put(("hail", sue), Moment.epoch())
  }) == rule
}
