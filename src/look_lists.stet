// The lists of second looks: an inspector's own, and the supervisor's.
import time
import server/backend { Request, Staff, User }
import ../share/grid { Square }
import ./access
import ./account
import ./pairs { Adjuster }
import ./reports { Report }
import ./state { database, Finding, State, VoidedKey }

// A field that the user was sent to. It has nothing of the first estimate, not even whose it is.
pub data Errand { storm_id: Text, storm: Text, date: time.Date, square: Square, found: Report? }

fn Errand.new(db: State, storm_id: Str, square: Square, finding: Finding?) -> Errand {
  storm = access.storm(db, storm_id)
  found = finding.map(it => Report(it.estimate))
  Errand { storm_id, storm: storm.name, date: storm.date, square, found }
}

export query mine(user: User, db: State) -> List<Errand> {
  on_map = access.fields_sent_to(db, user).map(((storm_id, square)) => {
    Errand(db, storm_id, square, access.finding(db, user, storm_id, square))
  })

  on_map + access.voided_inspected_by(db, user).map(key => {
    Errand(db, key.0, key.1, access.voided_finding(db, user, key))
  })
}

pub data Look {
  storm_id: Text,
  storm: Text,
  square: Square,
  adjuster: Adjuster,
  first: Report,
  inspector: Adjuster?,
  second: Report?,
  was_blind: Bool,
  is_voided: Bool = false,  // Whether the first estimate has since been voided.
}

// Gives those at the estimates that are on the map.
pub fn in_storm(db: State, user: User, storm_id: Str) -> List<Look> {
  access.picked_fields(db, user, storm_id).filter_map(((square, look)) => {
    finding = access.finding(db, user, storm_id, square)
    Look {
      storm_id,
      storm: try db.storms.get(storm_id)?.name,
      square,
      adjuster: Adjuster(db, try db.adjuster_at(storm_id, square)),
      first: Report(try access.estimate(db, user, storm_id, square)),
      inspector: look.inspector_id.map(id => Adjuster(db, id)),
      second: finding.map(it => Report(it.estimate)),
      was_blind: finding?.was_blind else false,
    }
  })
}

// Returns none unless one was recorded, and the user may see both it and the voided estimate.
pub fn at_voided(db: State, user: User, key: VoidedKey) -> Look? {
  (storm_id, square, adjuster_id) = key
  finding = try access.voided_finding(db, user, key)
  (first, _) = try access.voided_estimate(db, user, key)
  Look {
    storm_id,
    storm: try db.storms.get(storm_id)?.name,
    square,
    adjuster: Adjuster(db, adjuster_id),
    first: Report(first),
    inspector: Adjuster(db, try db.voided.get(key)?.finding?.owner),
    second: Report(finding.estimate),
    was_blind: finding.was_blind,
    is_voided: true,
  }
}

// Gives the latest storms first.
export query all(staff: Staff, db: State) -> List<Look> {
  latest_first = db.storms.all_by(it => it.date).reversed().keys()
  user = User.of_staff(staff)
  latest_first.flat_map(storm_id => {
    voided = db.voided.all().under(storm_id).keys().filter_map(key => at_voided(db, user, key))
    in_storm(db, user, storm_id) + voided
  })
}

// Someone who can't see the storm's map yet would take a blind second look.
pub data Inspector { key id: Text, name: Text, can_see_map: Bool }

// Gives everyone who could be sent, with those who would be blind first.
export query inspectors(staff: Staff, request: Request, storm_id: Text) -> List<Inspector> {
  crew = database.members().list().items.filter(member => not member.disabled)
  listed = database.read(request, db => {
    access.check_may_supervise(db, storm_id, staff.id, staff.role)
    crew.map(member => Inspector {
      id: member.id,
      name: account.name_of(db, member.id),
      can_see_map: db.standing(storm_id, member.id, member.role) is not :reporting,
    })
  })

  listed.sorted_by(inspector => (inspector.can_see_map, inspector.name[..]))
}
