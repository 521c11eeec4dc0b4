// The lists of second looks: an inspector's own, and the supervisor's.
import time
import server/backend { Request, Staff, User }
import ../share/grid { Square }
import ./access
import ./account
import ./pairs { Adjuster }
import ./reports { Report }
import ./state { database, State }

// A field that the user was sent to. It has nothing of the first estimate, not even whose it is.
pub data Errand { storm_id: Text, storm: Text, date: time.Date, square: Square, found: Report? }

export query mine(user: User, db: State) -> List<Errand> {
  access.fields_sent_to(db, user).map(((storm_id, square)) => {
    storm = access.storm(db, storm_id)
    found = access.finding(db, user, storm_id, square).map(finding => Report(finding.estimate))
    Errand { storm_id, storm: storm.name, date: storm.date, square, found }
  })
}

pub data Look {
  storm_id: Text,
  storm: Text,
  square: Square,
  adjuster: Adjuster,
  first: Report,
  inspector: Adjuster?,
  second: Report?,
  was_blind: Bool,
}

pub fn in_storm(db: State, user: User, storm_id: Str) -> List<Look> {
  access.picked_fields(db, user, storm_id).filter_map(((square, look)) => {
    finding = access.finding(db, user, storm_id, square)
    Look {
      storm_id,
      storm: try db.storms.get(storm_id)?.name,
      square,
      adjuster: Adjuster(db, try db.adjuster_at(storm_id, square)),
      first: Report(try access.estimate(db, user, storm_id, square)),
      inspector: look.inspector_id.map(id => Adjuster(db, id)),
      second: finding.map(it => Report(it.estimate)),
      was_blind: finding?.was_blind else false,
    }
  })
}

// Gives the latest storms first.
export query all(staff: Staff, db: State) -> List<Look> {
  latest_first = db.storms.all_by(it => it.date).reversed().keys()
  latest_first.flat_map(storm_id => in_storm(db, User.of_staff(staff), storm_id))
}

// Someone who can't see the storm's map yet would take a blind second look.
pub data Inspector { key id: Text, name: Text, can_see_map: Bool }

// Gives everyone who could be sent, with those who would be blind first.
export query inspectors(staff: Staff, request: Request, storm_id: Text) -> List<Inspector> {
  crew = database.members().list().items.filter(member => not member.disabled)
  listed = database.read(request, db => {
    access.check_may_review(db, User.of_staff(staff), storm_id)
    crew.map(member => Inspector {
      id: member.id,
      name: account.name_of(db, member.id),
      can_see_map: db.standing(storm_id, member.id, member.role) is not :reporting,
    })
  })

  listed.sorted_by(inspector => (inspector.can_see_map, inspector.name[..]))
}
