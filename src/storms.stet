// The list of storms, which everyone sees and supervisors keep.
import calls { Edit, Seen }
import time
import server/backend { Staff, Tx, User }
import ../share/grid { Column, Row }
import ./access
import ./overview { Overview }
import ./state { State, Storm, StormName }

pub data StormDetails { name: StormName, date: time.Date, columns: Column, rows: Row }

pub fn StormDetails.new(storm: Storm) -> StormDetails {
  StormDetails { name: storm.name, date: storm.date, columns: storm.columns, rows: storm.rows }
}

fn StormDetails.to_storm(self) -> Storm {
  Storm { name: @name, date: @date, columns: @columns, rows: @rows }
}

pub data ListedStorm { key id: Text, details: StormDetails, overview: Overview }

// `next` is what to pass as `before` for the following page, if there is one.
pub data StormPage { storms: List<ListedStorm>, next: Text? }

const page_size = 12

// Gives the latest storms first.
export query list(user: User, db: State, before: Text?) -> StormPage {
  latest_first = db.storms.all_by(it => it.date).reversed()
  page = latest_first.page(before else "", page_size, (id, storm) => ListedStorm {
    id,
    details: StormDetails(storm),
    overview: Overview(db, user, id),
  })

  StormPage { storms: page.items, next: page.next }
}

// Returns the new storm's id.
export mutation open(_: Staff, edit db: State, edit tx: Tx, details: StormDetails) -> Text {
  storm = details.to_storm()
  check_name_and_date(db, storm, none, tx.now)
  id = tx.new_id()
  db.storms.insert(id, storm)
  id
}

export mutation change(
  _: Staff,
  edit db: State,
  edit tx: Tx,
  id: Text,
  edited: Edit<StormDetails>,
) -> StormDetails {
  access.check_may_supervise(db, id, tx.user_id, tx.role)
  saved = access.storm(db, id)
  details = edited.over(StormDetails(saved))
  storm = details.to_storm()
  check_name_and_date(db, storm, saved, tx.now)
  if db.has_reports(id) and not storm.covers(saved.corner()) {
    fail calls.invalid("Fields have been reported, so the map can grow but not shrink.")
  }

  db.storms.put(id, storm)
  details
}

export mutation delete(_: Staff, edit db: State, edit tx: Tx, id: Text, seen: Seen<StormDetails>) {
  access.check_may_supervise(db, id, tx.user_id, tx.role)
  seen.check_unchanged(StormDetails(access.storm(db, id)))
  if db.has_reports(id) {
    fail calls.invalid("Fields have been reported, so this storm can't be deleted.")
  }

  db.storms.remove(id)
}

// `saved` is the storm before an edit. An earlier release saved doubles and early dates, and those
// storms may still need to grow, so only what's new is judged.
fn check_name_and_date(db: State, storm: Storm, saved: Storm?, now: Moment) {
  if storm.date.year < 2000 and storm.date != saved?.date {
    fail calls.invalid("Enter a date in 2000 or later.", field: "date")
  }

  // The server doesn't know the crew's time zone, so it goes by the one that's furthest ahead.
  if storm.date > time.date(now + 14h) {
    fail calls.invalid("That day hasn't come yet.", field: "date")
  }

  // An adjuster could finish one copy of a hail, and read it while reporting the other.
  hail = storm.hail()
  if hail != saved?.hail() and db.storms.all().keys().any(id => db.storms.get(id)?.hail() == hail) {
    fail calls.invalid(
      "Another storm has that name and date. Use that one, or change the name or the date.",
      field: "name",
    )
  }
}
