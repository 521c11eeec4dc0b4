// The rules that every change to the saved data has to follow. Each `proved require` has the prover
// show that no mutation breaks its rule, including any that's added later.
part of state

pub State is saved_state.Stored {
  keeps_members = true
  keeps_jobs = true
  staff_role = Role.supervisor.rank()  // The lowest rank for an export that takes `Staff`.

  // This runs after every change, whichever mutation or job made it. If a rule is broken, nothing
  // is saved. state.tests breaks each on purpose.
  fn rules(before: State, after: State, edit tx: saved_state.Tx) {
    // A new table won't compile until it's listed here. Give it a rule, or write `name: _`.
    State {
      names,
      ranks: _,
      storms,
      estimates: _,
      finals: _,
      second_looks: _,
      findings: _,
      voided: _,
    } = after

    is_supervisor = roles.is_supervisor(tx.role)

    only_own_name = names.all_changes(before.names, (member_id, _, _) => member_id == tx.user_id)
    tx.guard_rule("only a supervisor can set someone else's name", only_own_name or is_supervisor)

    kept_storms = tx.keeps_rule(
      "only a supervisor opens, changes or deletes a storm",
      storms.all_changes(before.storms, (id, old_storm, _) => {
        if old_storm is none { is_supervisor } else { is_by_supervisor_of(before, tx, id) }
      }),
    )
    proved require kept_storms

    name_and_date_rules(before, after, edit tx)
    role_rules(before, after, edit tx)
    estimate_rules(before, after, edit tx)
    second_look_rules(before, after, edit tx)
    voiding_rules(before, after, edit tx)
  }

  // These are also tested on all the saved rows when a new release starts.
  fn invariants(before: State, after: State, edit checks: saved_state.Checks) {
    State { storms, estimates, .. } = after

    is_on_map = estimates.all_changes(before.estimates, ((storm_id, square), old_row, new_row) => {
      old_row is not none
        or new_row is none
        or (storms.get(storm_id) is some(storm) and storm.covers(square))
    })

    kept_on_map = checks.keeps_rule("every field is on its storm's map", is_on_map)
    proved require kept_on_map

    cuts_off_nothing = storms.all_changes(before.storms, (id, old_storm, new_storm) => {
      was = old_storm else return true
      not after.has_reports(id) or (new_storm is some(storm) and storm.covers(was.corner()))
    })

    kept_map = checks.keeps_rule("a map that has fields doesn't shrink or go", cuts_off_nothing)
    proved require kept_map
  }
}

// The rank isn't enough, since someone who was promoted with drafts is still an adjuster there.
fn is_by_supervisor_of(before: State, tx: saved_state.Tx, storm_id: Str) -> Bool {
  roles.is_supervisor(tx.role) and before.standing(storm_id, tx.user_id, tx.role) is :supervising
}

// An earlier release saved rows that these would refuse. So they aren't invariants, and each only
// judges what a change makes new.
inline fn name_and_date_rules(before: State, after: State, edit tx: saved_state.Tx) {
  State { names, storms, .. } = after

  makes_no_namesake = names.all_changes(before.names, (id, old_name, new_name) => {
    key = unicode.name_key(new_name else return true)
    old_name.map(it => unicode.name_key(it)) == key
      or names.all().to_list().all(((other, name)) => other == id or unicode.name_key(name) != key)
  })

  kept_distinct = tx.keeps_rule("nobody is given another's name", makes_no_namesake)
  proved require kept_distinct

  makes_no_double = storms.all_changes(before.storms, (id, old_storm, new_storm) => {
    storm = new_storm else return true
    old_storm?.hail() == storm.hail()
      or storms.all().keys().all(other => other == id or storms.get(other)?.hail() != storm.hail())
  })

  kept_single = tx.keeps_rule("no storm is given another's name and date", makes_no_double)
  proved require kept_single

  has_real_dates = storms.all_new_values(
    before.storms,
    storm => storm.date,
    date => date.year >= 2000 and date <= time.date(tx.now + 14h),
  )
  kept_dates = tx.keeps_rule("a storm is given a date from 2000 to today", has_real_dates)
  proved require kept_dates
}

inline fn role_rules(before: State, after: State, edit tx: saved_state.Tx) {
  State { ranks, .. } = after

  // This one is only checked, since a proof doesn't know that a change begins with no new roles.
  given = tx.members.new_roles()
  match_accounts = given.all(it => ranks.get(it.id) == it.role)
    and ranks.all_changes(before.ranks, (id, _, _) => given.any(it => it.id == id))
  tx.guard_rule("a saved rank changes just when the account's role does", match_accounts)

  is_admin = tx.role >= Role.admin.rank()
  kept_ranks = tx.keeps_rule(
    "only an admin changes a role",
    ranks.all_changes(before.ranks, (_, _, new_rank) => is_admin and new_rank is not none),
  )
  proved require kept_ranks

  // With "final is final", this keeps someone who has seen a storm's estimates out of it for good.
  // A person who has yet to accept their invitation has seen nothing.
  stays_out = ranks.all_changes(before.ranks, (id, _, _) => {
    not is_demoted(before, after, id)
      or tx.members.get(id)?.invited == true
      or after.storms.all().keys().all(storm_id => {
        has_estimates_to_see = before.finals.count_under(storm_id) > 0
        after.is_final(storm_id, id)
          or after.field_count(storm_id, id) > 0
          or not has_estimates_to_see
      })
  })

  kept_out = tx.keeps_rule("a demoted supervisor can't report where they could see", stays_out)
  proved require kept_out
}

// Someone who has no saved rank may have been a supervisor from the start.
fn is_demoted(before: State, after: State, id: Str) -> Bool {
  was_adjuster = before.ranks.get(id) is some(old_rank) and not roles.is_supervisor(old_rank)
  after.ranks.get(id) is some(rank) and not roles.is_supervisor(rank) and not was_adjuster
}

inline fn estimate_rules(before: State, after: State, edit tx: saved_state.Tx) {
  State { estimates, finals, .. } = after
  is_supervisor = roles.is_supervisor(tx.role)

  only_own_estimates = estimates.all_changes(
    before.estimates,
    ((storm_id, _), old_row, new_row) => {
      is_cleared = new_row is none and is_by_supervisor_of(before, tx, storm_id)
      (old_row is none or old_row?.owner == tx.user_id or is_cleared)
        and (new_row is none or new_row?.owner == tx.user_id)
    },
  )

  kept_own_estimates = tx.keeps_rule(
    "nobody writes or changes another's estimate, though a supervisor may clear one",
    only_own_estimates,
  )
  proved require kept_own_estimates

  is_blind = estimates.all_changes(before.estimates, ((storm_id, _), _, new_row) => {
    new_row is none or before.standing(storm_id, tx.user_id, tx.role) is :reporting
  })

  kept_blind = tx.keeps_rule("nobody writes an estimate while they can see others'", is_blind)
  proved require kept_blind

  only_drafts_change = estimates.all_changes(
    before.estimates,
    ((storm_id, square), old_row, new_row) => {
      is_voided = newly_voided(before, after, storm_id, square) is not none
      not (old_row is some(row) and before.is_final(storm_id, row.owner) and not is_voided)
        and not (new_row is some(row) and before.is_final(storm_id, row.owner))
    },
  )
  kept_final = tx.keeps_rule(
    "final is final",
    only_drafts_change and finals.all_old_rows(before.finals, _ => false),
  )
  proved require kept_final

  only_own_final = finals.all_changes(before.finals, ((storm_id, id), _, _) => {
    id == tx.user_id or (is_supervisor and after.field_count(storm_id, id) == 0)
  })

  kept_own_final = tx.keeps_rule("nobody makes another's drafts final", only_own_final)
  proved require kept_own_final

  // Being final shows a person the map and shuts them out of the storm, so it's never free.
  has_cause = finals.all_changes(before.finals, ((storm_id, id), _, _) => {
    after.field_count(storm_id, id) > 0
      or (is_demoted(before, after, id) and before.finals.count_under(storm_id) > 0)
  })

  kept_cause = tx.keeps_rule("nobody is final with no field, unless they were demoted", has_cause)
  proved require kept_cause
}

inline fn second_look_rules(before: State, after: State, edit tx: saved_state.Tx) {
  State { second_looks, findings, .. } = after

  is_picked_rightly = second_looks.all_changes(
    before.second_looks,
    ((storm_id, square), old_look, _) => {
      is_by_supervisor_of(before, tx, storm_id)
        and (old_look is not none or before.has_final_estimate(storm_id, square))
    },
  )
  kept_picks =
    tx.keeps_rule("only a supervisor picks a field, and only a final one", is_picked_rightly)
  proved require kept_picks

  is_impartial = second_looks.all_changes(before.second_looks, ((storm_id, square), _, _) => {
    before.adjuster_at(storm_id, square) != tx.user_id
  })

  kept_impartial = tx.keeps_rule("nobody decides the second look at their own field", is_impartial)
  proved require kept_impartial

  is_another = second_looks.all_changes(before.second_looks, ((storm_id, square), _, new_look) => {
    inspector_id = new_look?.inspector_id else return true
    after.adjuster_at(storm_id, square) != inspector_id
  })

  kept_another = tx.keeps_rule("nobody is sent to their own field", is_another)
  proved require kept_another

  is_by_inspector = findings.all_changes(before.findings, (key, _, new_row) => {
    row = new_row else return true
    row.owner == tx.user_id and before.second_looks.get(key)?.inspector_id == tx.user_id
  })

  kept_inspector = tx.keeps_rule("only the person who was sent records a result", is_by_inspector)
  proved require kept_inspector

  results_stay = findings.all_changes(before.findings, ((storm_id, square), old_row, _) => {
    old_row is none or newly_voided(before, after, storm_id, square)?.finding == old_row
  })
    and second_looks.all_changes(
      before.second_looks,
      (key, old_look, _) => old_look is none or not findings.has(key),
    )
  kept_results = tx.keeps_rule("a recorded second look is never changed or lost", results_stay)
  proved require kept_results
}

// The row in which this change keeps the estimate that was at this square, if it voids that.
fn newly_voided(before: State, after: State, storm_id: Str, square: Square) -> Voided? {
  key: VoidedKey = (storm_id, square, try before.adjuster_at(storm_id, square))
  if before.voided.has(key) { none } else { after.voided.get(key) }
}

inline fn voiding_rules(before: State, after: State, edit tx: saved_state.Tx) {
  State { voided, .. } = after

  stay = voided.all_old_rows(before.voided, _ => false)
  kept_voided = tx.keeps_rule("a voided estimate is never changed or lost", stay)
  proved require kept_voided

  is_voided_rightly = voided.all_changes(before.voided, ((storm_id, _, adjuster_id), _, _) => {
    is_by_supervisor_of(before, tx, storm_id)
      and before.is_final(storm_id, adjuster_id)
      and adjuster_id != tx.user_id
  })

  kept_right =
    tx.keeps_rule("only a supervisor voids, and never a draft or their own", is_voided_rightly)
  proved require kept_right

  is_true_record = voided.all_changes(
    before.voided,
    ((storm_id, square, adjuster_id), _, new_row) => {
      row = new_row else return true
      before.estimates.get((storm_id, square)) == row.estimate
        and before.findings.get((storm_id, square)) == row.finding
        and row.estimate.owner == adjuster_id
        and row.reason.owner == adjuster_id
        and row.by_id == tx.user_id
        and row.at == tx.now
    },
  )

  kept_record =
    tx.keeps_rule("a voided estimate is kept as it was, with who and when", is_true_record)
  proved require kept_record

  // Fences are only found among `estimates`, so this is why a voided one is never compared.
  is_cleared = voided.all_changes(before.voided, ((storm_id, square, _), _, _) => {
    key: FieldKey = (storm_id, square)
    not (after.estimates.has(key) or after.second_looks.has(key) or after.findings.has(key))
  })

  kept_clear = tx.keeps_rule("voiding leaves nothing on the square", is_cleared)
  proved require kept_clear
}
