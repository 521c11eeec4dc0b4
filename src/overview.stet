// What a storm's card shows: a sketch of its path, and how things stand for this user.
import server/backend { User }
import ../share/crops { Loss }
import ../share/grid { Square }
import ./access
import ./review
import ./state { Standing, State }

// The last four are 0 for anyone but a supervisor.
pub data Overview {
  standing: Standing,
  path: List<(Square, Loss?)>,  // A loss is none if it's hidden from this user.
  own_count: Int,
  pattern_count: Int,  // Leaves out those that may be the storm.
  may_be_storm_count: Int,
  unfinished_count: Int,  // Adjusters who still have drafts.
  open_look_count: Int,
}

pub fn Overview.new(db: State, user: User, storm_id: Str) -> Overview {
  claim if not access.supervises(db, user, storm_id) {
    result.pattern_count == 0
      and result.may_be_storm_count == 0
      and result.unfinished_count == 0
      and result.open_look_count == 0
  }

  claim every (square, loss) in result.path {
    loss is none
      or (access.may_see(db, user, storm_id, square)
        and loss == access.saved_estimate(db, storm_id, square)?.loss)
  }

  squares = db.estimates.all().under(storm_id).keys().map(key => key.1)
  reviewed = review.of_storm(db, user, storm_id, access.fences_seen(db, user, storm_id))
  marks = (reviewed?.pairs else []).filter_map(pair => pair.mark)
  Overview {
    standing: access.standing(db, user, storm_id),
    path: squares.map(square => (square, access.estimate(db, user, storm_id, square)?.loss)),
    own_count: db.field_count(storm_id, user.id),
    pattern_count: marks.count(mark => mark is not :may_be_storm),
    may_be_storm_count: marks.count(mark => mark is :may_be_storm),
    unfinished_count: (reviewed?.crew else []).count(progress => progress.final_at is none),
    open_look_count: (reviewed?.looks else []).count(look => look.second is none),
  }
}
