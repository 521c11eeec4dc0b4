import sim
import tasks
import server/scenarios { TestClient, kill, start }
import ./helpers/accounts { invited, signed_in }
import ./helpers/requests {
  at, fields_shown, nobody, open_storm, pick_call, pick_field, report_as_final, report_fields,
  seen_at, send_to, void_call, wheat, withdraw_call,
}
import ./look_lists
import ./main { play }
import ./people

with scenarios

fn record_a1(inspector: TestClient, storm_id: Str, loss: Int) {
  inspector.send(Server.second_looks.record(storm_id, at("A1"), wheat(loss)))
}

test "a second look is kept beside the first estimate, through a restart" {
  play(() => {
    (storm, admin, (ann, _), (bo, bo_id)) =
      (open_storm(), signed_in("admin"), invited("Ann"), invited("Bo"))
    report_as_final(ann, storm, "A1 wheat 80")
    send_to(admin, bo_id, storm, "A1")
    record_a1(bo, storm, 55)
    kill()
    start([])
    [look] = admin.send(Server.look_lists.all()) else never
    expect look.first == wheat(80) and look.second == wheat(55) and look.was_blind
    expect fields_shown(ann, storm) == "A1 wheat 80" and fields_shown(bo, storm) == ""
    expect ann.send(Server.look_lists.mine()).is_empty()
    expect record_a1(bo, storm, 60) fails e and e.message.contains("already recorded")
    withdrawing = withdraw_call(admin, storm, "A1", bo_id)
    expect admin.send(withdrawing) fails e and e.message.contains("so it stays")
  })
}

test "only a final estimate is picked, and only once" {
  play(() => {
    (storm, admin) = (open_storm(), signed_in("admin"))
    report_as_final(invited("Ann").0, storm, "A1 wheat 80")
    report_fields(invited("Bo").0, storm, "B1 wheat 50")
    for label in ["B1", "C1"] {
      expect admin.send(pick_call(admin, storm, label)) fails e
        and e.message == "{label} has no final estimate to look at again."
    }

    pick_field(admin, storm, "A1")
    expect admin.send(pick_call(admin, storm, "A1")) fails e
      and e.message == "A1 is already picked."
  })
}

test "nobody is sent to their own field, and nor is someone who has left" {
  play(() => {
    (storm, admin, (ann, ann_id), (_, bo_id)) =
      (open_storm(), signed_in("admin"), invited("Ann"), invited("Bo"))
    report_as_final(ann, storm, "A1 wheat 80, A2 wheat 80, A3 wheat 80")
    admin.send(Server.people.set_disabled(bo_id, true))
    expect send_to(admin, ann_id, storm, "A1") fails e and e.message.contains("send someone else")
    expect send_to(admin, bo_id, storm, "A2") fails e and e.message.contains("isn't on the crew")
    expect send_to(admin, "unknown", storm, "A3") fails e
      and e.message.contains("isn't on the crew")
  })
}

test "only the person who is down for it now can record a second look" {
  play(() => {
    (storm, admin) = (open_storm(), signed_in("admin"))
    ((ann, _), (bo, bo_id), (cy, cy_id)) = (invited("Ann"), invited("Bo"), invited("Cy"))
    report_as_final(ann, storm, "A1 wheat 80")
    send_to(admin, bo_id, storm, "A1")
    seen = seen_at(admin, storm, "A1")
    expect admin.send(Server.second_looks.send(storm, at("A1"), seen, nobody(), cy_id)) fails e
      and e.code == "changed_elsewhere"
    admin.send(Server.second_looks.send(storm, at("A1"), seen, Seen.of(some(bo_id)), cy_id))
    for other in [ann, bo, admin] {
      expect record_a1(other, storm, 55) fails e and e.kind is :not_found
    }

    record_a1(cy, storm, 55)
  })
}

test "if a result and its withdrawal cross, just one of them happens" (_: sim.Seed) {
  play(() => {
    (storm, admin, (bo, bo_id)) = (open_storm(), signed_in("admin"), invited("Bo"))
    report_as_final(invited("Ann").0, storm, "A1 wheat 80")
    send_to(admin, bo_id, storm, "A1")
    racers = [
      (bo, Server.second_looks.record(storm, at("A1"), wheat(55))),
      (copy admin, withdraw_call(admin, storm, "A1", bo_id)),
    ]

    simulate(only: [], () => {
      worked = tasks.map_index(2, i => racers[i].0.post_call(racers[i].1).status() == 200)
      expect worked[0] != worked[1]
      looks = admin.send(Server.look_lists.all())
      if worked[0] { expect looks[0].second == wheat(55) } else { expect looks.is_empty() }
    })
  })
}

test "a supervisor who has drafts in a storm can't see or pick its second looks" {
  play(() => {
    (storm, admin, (bo, bo_id), (cy, cy_id)) =
      (open_storm(), signed_in("admin"), invited("Bo"), invited("Cy"))
    report_as_final(invited("Ann").0, storm, "A1 wheat 80, A2 wheat 70")
    send_to(admin, cy_id, storm, "A1")
    record_a1(cy, storm, 55)
    report_fields(bo, storm, "B1 wheat 50")
    admin.send(Server.people.set_role(bo_id, :supervisor))
    expect bo.send(Server.look_lists.all()).is_empty()
    expect bo.send(pick_call(admin, storm, "A2")) fails e and e.kind is :forbidden
  })
}

test "a supervisor leaves the second looks at their own fields to the others" {
  play(() => {
    (storm, (sue, _), (di, di_id), (_, ed_id)) =
      (open_storm(), invited("Sue", :supervisor), invited("Di"), invited("Ed"))
    report_as_final(di, storm, "A1 wheat 90, A2 wheat 80")
    pick_field(sue, storm, "A1")
    signed_in("admin").send(Server.people.set_role(di_id, :supervisor))
    (label, call) = each(
      ("A1", withdraw_call(sue, storm, "A1", none)),
      ("A1", Server.second_looks.send(storm, at("A1"), seen_at(sue, storm, "A1"), nobody(), ed_id)),
      ("A2", pick_call(sue, storm, "A2")),
    )

    expect di.send(call) fails e
      and e.message == "{label} is your own field, so ask another supervisor."
    expect di.send(Server.look_lists.all()).map(look => look.square) == [at("A1")]
    sue.send(call)
  })
}

// What this supervisor is told at each of Pick, Send, Withdraw and Void, in turn.
fn refusals(supervisor: TestClient, storm: Str, label: Str, seen_id: Str) -> List<Text> {
  seen = Seen<Text>.of(seen_id)
  [
    Server.second_looks.pick(storm, at(label), seen),
    Server.second_looks.send(storm, at(label), seen, nobody(), "unknown"),
    Server.second_looks.withdraw(storm, at(label), seen, nobody()),
    void_call(storm, label, seen_id),
  ].map(call => {
    supervisor.send(call) catch error { return "{error.kind.name}: {error.message}" }
    Text("accepted")
  })
}

test "each decision at a field gives its own refusal where there's no final estimate" {
  play(() => {
    (storm, admin, (ann, ann_id)) = (open_storm(), signed_in("admin"), invited("Ann"))
    report_fields(ann, storm, "A1 wheat 80")

    // A draft gets an empty square's answer, whether or not its adjuster is guessed.
    label = each("A1", "B1")
    expect refusals(admin, storm, label, each(ann_id, Text("unknown"))) == [
      "invalid: {label} has no final estimate to look at again.",
      "not_found: {label} is no longer picked for a second look.",
      "not_found: {label} is no longer picked for a second look.",
      "invalid: {label} has no final estimate. It may have been voided already.",
    ]
  })
}

test "a decision at one's own field, or at a newer estimate, is refused for that reason first" {
  play(() => {
    (storm, admin, (di, di_id), (bo, bo_id)) =
      (open_storm(), signed_in("admin"), invited("Di"), invited("Bo"))
    report_as_final(di, storm, "A1 wheat 80")
    send_to(admin, bo_id, storm, "A1")
    record_a1(bo, storm, 55)
    admin.send(Server.people.set_role(di_id, :supervisor))
    expect refusals(di, storm, "A1", bo_id)
      .all(it => it == "forbidden: A1 is your own field, so ask another supervisor.")
    expect refusals(admin, storm, "A1", bo_id)
      .all(it => it.ends_with("A1 has a newer estimate than the one that you saw."))
  })
}
