// What the server saves, and the rules that it follows. Rows are held in memory, and each change is
// synced to a log on disk before the reply is sent.
import time
import server/members
import server/private_rows { Private }
import server/saved_state
import server/store
import ../share/crops { Crop, Loss, Note }
import ../share/grid { Column, Row, Square }
import ./roles { Role }

// A form shows the message that follows each `where`.
pub type UserName = Text
  where not it.is_blank() and it.char_count() <= 100, "Enter a name of up to 100 characters."

pub type StormName = Text
  where not it.is_blank() and it.char_count() <= 80, "Name the storm in up to 80 characters."

pub data Storm { name: StormName, date: time.Date, columns: Column, rows: Row }

pub fn Storm.covers(self, square: Square) -> Bool {
  square.column <= @columns and square.row <= @rows
}

// The southeast corner of its map.
pub fn Storm.corner(self) -> Square { Square { row: @rows, column: @columns } }

pub data StormIndexes { date: store.Index<time.Date> }

pub StormIndexes is store.Indexes<Text, Storm> {
  fn add_keys(edit self, _id: Text, storm: Storm) { @date.add(storm.date) }
}

// A storm's id, and a square on its map.
pub type FieldKey = (Text, Square)

pub data Estimate { crop: Crop, loss: Loss, note: Note }

pub type State {
  // By user id. Show these to others, and not email addresses.
  pub names: store.Table<Text, UserName> = store.Table(),
  pub storms: store.Table<Text, Storm, store.InMemory, StormIndexes> = store.Table(),  // by id

  // Each is owned by the adjuster who made it.
  pub estimates: store.Table<FieldKey, Private<Estimate>> = store.Table(),
}

pub State is store.Tables

pub fn State.adjuster_at(self, storm_id: Str, square: Square) -> Text? {
  @estimates.get((storm_id, square))?.owner
}

pub const database = saved_state.Database<State>.new()

// Users sign in with an email address that they've shown is theirs. Their session is in a cookie.
pub const store_options: saved_state.Options = saved_state.Options {
  members: members.Options {
    token_transport: :cookie,
    names: :confirmed_emails,
    // So that an admin who leaves can be removed by another. Any admin can then demote or disable
    // the rest, so say that in your README.
    top_role: Role.admin.rank(),
  },
}

pub State is saved_state.Stored {
  keeps_members = true
  keeps_jobs = true
  staff_role = Role.supervisor.rank()  // The lowest rank for an export that takes `Staff`.

  // This runs after every change, whichever mutation, job or sign-up made it. If a rule is broken,
  // nothing is saved. To add a rule, copy one of these, and test it in state.tests.
  fn rules(before: State, after: State, edit tx: saved_state.Tx) {
    // A new table won't compile until it's listed here. Give it a rule, or write `name: _`.
    State { names, storms, estimates } = after
    is_supervisor = roles.is_supervisor(tx.role)

    only_own_name = names.all_changes(before.names, (member_id, _, _) => member_id == tx.user_id)
    tx.guard_rule("only a supervisor can set someone else's name", only_own_name or is_supervisor)

    kept_storms = tx.keeps_rule(
      "only a supervisor opens, changes or deletes a storm",
      storms.all_changes(before.storms, (_, _, _) => is_supervisor),
    )
    proved require kept_storms

    only_own_estimates = estimates.all_changes(before.estimates, (_, old_row, new_row) => {
      (old_row is none or old_row?.owner == tx.user_id)
        and (new_row is none or new_row?.owner == tx.user_id)
    })

    kept_own_estimates =
      tx.keeps_rule("nobody writes or changes another's estimate", only_own_estimates)
    proved require kept_own_estimates
  }

  // These are also tested on all the saved rows when a new release starts.
  fn invariants(before: State, after: State, edit checks: saved_state.Checks) {
    State { storms, estimates, .. } = after

    is_on_map = estimates.all_changes(before.estimates, ((storm_id, square), old_row, new_row) => {
      old_row is not none
        or new_row is none
        or (storms.get(storm_id) is some(storm) and storm.covers(square))
    })

    kept_on_map = checks.keeps_rule("every field is on its storm's map", is_on_map)
    proved require kept_on_map

    cuts_off_nothing = storms.all_changes(before.storms, (id, old_storm, new_storm) => {
      was = old_storm else return true
      estimates.count_under(id) == 0 or (new_storm is some(storm) and storm.covers(was.corner()))
    })

    kept_map = checks.keeps_rule("a map that has fields doesn't shrink or go", cuts_off_nothing)
    proved require kept_map
  }
}
