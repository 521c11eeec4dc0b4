// What the server saves. Rows are held in memory, and each change is synced to a log on disk before
// the reply is sent.
part state_rules

import time
import unicode
import server/members
import server/private_rows { Private }
import server/saved_state
import server/store
import ../share/crops { Crop, Loss, Note }
import ../share/grid { Column, Row, Square }
import ./roles { Role }

// A form shows the message that follows each `where`.
pub type UserName = Text
  where not it.is_blank() and it.char_count() <= 100, "Enter a name of up to 100 characters."

pub type StormName = Text
  where not it.is_blank() and it.char_count() <= 80, "Name the storm in up to 80 characters."

pub data Storm { name: StormName, date: time.Date, columns: Column, rows: Row }

pub fn Storm.covers(self, square: Square) -> Bool {
  square.column <= @columns and square.row <= @rows
}

// The southeast corner of its map.
pub fn Storm.corner(self) -> Square { Square { row: @rows, column: @columns } }

// Two storms that have the same name and date are one hail.
pub fn Storm.hail(self) -> (Text, time.Date) { (unicode.name_key(@name), @date) }

pub data StormIndexes { date: store.Index<time.Date> }

pub StormIndexes is store.Indexes<Text, Storm> {
  fn add_keys(edit self, _id: Text, storm: Storm) { @date.add(storm.date) }
}

// A storm's id, and a square on its map.
pub type FieldKey = (Text, Square)

pub data Estimate { crop: Crop, loss: Loss, note: Note }

pub data EstimateIndexes { adjuster: store.Index<(Text, Text)> }  // by storm and adjuster

pub EstimateIndexes is store.Indexes<FieldKey, Private<Estimate>> {
  fn add_keys(edit self, key: FieldKey, stored: Private<Estimate>) {
    @adjuster.add((key.0, stored.owner))
  }
}

// `inspector_id` is who has been sent to the field, once a supervisor has decided.
pub data SecondLook { inspector_id: Text? }

pub data SecondLookIndexes { inspector: store.Index<Text> }

pub SecondLookIndexes is store.Indexes<FieldKey, SecondLook> {
  fn add_keys(edit self, _key: FieldKey, look: SecondLook) {
    if look.inspector_id is some(id) { @inspector.add(id) }
  }
}

// What a second look found. It was blind if the inspector couldn't see the storm's estimates.
pub data Finding { estimate: Estimate, was_blind: Bool }

pub type Reason = Text
  where not it.is_blank() and it.char_count() <= 300, "Give a reason of up to 300 characters."

// A storm's id, a square and an adjuster's id. Nobody reports again once they're final, so these
// name one final estimate for good.
pub type VoidedKey = (Text, Square, Text)

// A final estimate that was taken off the map, and its second look if that had been recorded.
pub data Voided {
  estimate: Private<Estimate>,
  finding: Private<Finding>?,
  by_id: Text,
  at: Moment,
  reason: Private<Reason>,  // It may quote the estimate, so it's owned by the adjuster too.
}

pub data VoidedIndexes { inspector: store.Index<Text> }

pub VoidedIndexes is store.Indexes<VoidedKey, Voided> {
  fn add_keys(edit self, _key: VoidedKey, row: Voided) {
    if row.finding is some(finding) { @inspector.add(finding.owner) }
  }
}

// A person's part in one storm. Only someone who is reporting can write estimates, and only someone
// who isn't can see other people's.
pub type Standing = reporting | finished | supervising

pub type State {
  // By user id. Show these to others, and not email addresses.
  pub names: store.Table<Text, UserName> = store.Table(),

  // By user id, for those who were ever promoted or demoted. Read it with `rank_now`.
  pub ranks: store.Table<Text, Int> = store.Table(),
  pub storms: store.Table<Text, Storm, store.InMemory, StormIndexes> = store.Table(),  // by id

  // Each is owned by the adjuster who made it.
  pub estimates: store.Table<FieldKey, Private<Estimate>, store.InMemory, EstimateIndexes> =
    store.Table(),

  // When each adjuster's estimates became final, by storm and adjuster. Until then they're drafts.
  pub finals: store.Table<(Text, Text), Moment> = store.Table(),
  pub second_looks: store.Table<FieldKey, SecondLook, store.InMemory, SecondLookIndexes> =
    store.Table(),

  // Each is owned by the inspector who recorded it.
  pub findings: store.Table<FieldKey, Private<Finding>> = store.Table(),
  pub voided: store.Table<VoidedKey, Voided, store.InMemory, VoidedIndexes> = store.Table(),
}

pub State is store.Tables

pub fn State.adjuster_at(self, storm_id: Str, square: Square) -> Text? {
  @estimates.get((storm_id, square))?.owner
}

pub fn State.squares_of(self, storm_id: Str, adjuster_id: Str) -> List<Square> {
  claim every square: Square {
    result.has(square) == (@estimates.row((storm_id, square))?.owner == adjuster_id)
  }

  claim result.strictly_sorted((a, b) => a < b)

  // The index has them in order already, but a proof doesn't know that.
  keys = @estimates.all_with_key(it => it.adjuster, (storm_id, adjuster_id)).keys()
  squares = keys.map(key => key.1)
  prove every square: Square { squares.has(square) == keys.has((storm_id, square)) }
  prove squares.all_distinct(square => square)
  squares.sorted()
}

pub fn State.field_count(self, storm_id: Str, adjuster_id: Str) -> Int {
  @estimates.count_by(it => it.adjuster, (storm_id, adjuster_id))
}

// Drafts and voided estimates count.
pub fn State.has_reports(self, storm_id: Str) -> Bool {
  @estimates.count_under(storm_id) > 0 or @voided.count_under(storm_id) > 0
}

pub fn State.remove_estimates_of(edit self, storm_id: Str, adjuster_id: Str) {
  spec start = @estimates
  keys = @estimates.all_with_key(it => it.adjuster, (storm_id, adjuster_id)).keys()
  for done, key in keys {
    invariant every i in 0..done { @estimates.row(keys[i]) is none }
    invariant every other: FieldKey {
      identical(@estimates.row(other), start.row(other))
        or (@estimates.row(other) is none
          and other.0 == storm_id
          and start.row(other)?.owner == adjuster_id)
    }

    @estimates.remove(key)
  }
}

// For a supervisor who becomes an adjuster. They could already see the final estimates of any storm
// in which they had no fields, so they mustn't begin to report there.
pub fn State.finish_storms_seen_by(edit self, person_id: Str, now: Moment) {
  seen = @storms.all().keys().filter(storm_id => {
    could_see = @finals.count_under(storm_id) > 0 and @field_count(storm_id, person_id) == 0
    could_see and not @is_final(storm_id, person_id)
  })

  spec start = @finals
  for done, storm_id in seen {
    invariant every i in 0..done { @finals.row((seen[i], person_id)) is not none }
    invariant every key: (Text, Text) {
      identical(@finals.row(key), start.row(key)) or (key.1 == person_id and seen.has(key.0))
    }

    @finals.put((storm_id, person_id), now)
  }
}

pub fn State.is_final(self, storm_id: Str, adjuster_id: Str) -> Bool {
  @finals.has((storm_id, adjuster_id))
}

pub fn State.has_final_estimate(self, storm_id: Str, square: Square) -> Bool {
  @adjuster_at(storm_id, square) is some(id) and @is_final(storm_id, id)
}

// A request has the rank that its sender had when it began, and they can hold it open while their
// role is changed. This gives the rank that goes with these rows.
pub fn State.rank_now(self, person_id: Str, request_rank: Int) -> Int {
  @ranks.get(person_id) else request_rank
}

pub fn State.standing(self, storm_id: Str, person_id: Str, rank: Int) -> Standing {
  is_final = @is_final(storm_id, person_id)
  has_drafts = not is_final and @field_count(storm_id, person_id) > 0
  standing_for(roles.is_supervisor(@rank_now(person_id, rank)), is_final, has_drafts)
}

// The first row that matches wins. A supervisor only has drafts if they were promoted mid-storm.
table standing_for(is_supervisor: Bool, is_final: Bool, has_drafts: Bool) -> Standing {
  _     | _     | true => :reporting
  true  | _     | _    => :supervising
  false | true  | _    => :finished
  false | false | _    => :reporting
}

pub const database = saved_state.Database<State>.new()

// Users sign in with an email address that they've shown is theirs. Their session is in a cookie.
pub const store_options: saved_state.Options = saved_state.Options {
  members: members.Options {
    token_transport: :cookie,
    names: :confirmed_emails,
    // Any admin can demote or disable another, so that one who leaves can be removed.
    top_role: Role.admin.rank(),
  },
}
