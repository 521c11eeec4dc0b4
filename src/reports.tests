import sim
import tasks
import server/scenarios { kill, start }
import ./helpers/accounts { invited, signed_in }
import ./helpers/requests {
  at, fields_shown, making_final, open_storm, report_as_final, report_fields, wheat,
}
import ./main { play }
import ./maps
import ./people

with scenarios

test "an adjuster adds, changes and removes drafts" {
  play(() => {
    (storm, (ann, _)) = (open_storm(), invited("Ann"))
    report_fields(ann, storm, "A1 wheat 0, F4 wheat 100, B1 oats 7")
    _ = ann.send(Server.reports.change(storm, at("A1"), Edit.of(wheat(0), wheat(15))))
    ann.send(Server.reports.remove(storm, at("F4"), Seen.of(wheat(100))))
    expect fields_shown(ann, storm) == "A1 wheat 15, B1 oats 7"
  })
}

test "a draft isn't changed or removed from a screen that's out of date" {
  play(() => {
    (storm, (ann, _)) = (open_storm(), invited("Ann"))
    report_fields(ann, storm, "A1 wheat 30")
    expect ann.send(Server.reports.change(storm, at("A1"), Edit.of(wheat(20), wheat(25)))) fails e
      and e.code == "changed_elsewhere"
    expect ann.send(Server.reports.remove(storm, at("A1"), Seen.of(wheat(20)))) fails e
      and e.code == "changed_elsewhere"
    expect report_fields(ann, storm, "A1 wheat 25") fails e
      and e.message == "You have already reported A1."
    expect fields_shown(ann, storm) == "A1 wheat 30"
  })
}

test "a field has to be on the map, with a loss from 0 to 100" {
  play(() => {
    (storm, (ann, _)) = (open_storm(), invited("Ann"))
    expect report_fields(ann, storm, "G1 wheat 5") fails e
      and e.message == "G1 isn't on this storm's map."
    expect report_fields(ann, "unknown", "A1 wheat 5") fails e and e.kind is :not_found
    call = Server.reports.add(storm, at("A1"), wheat(77))
    for loss in ["101", "-1", "7.5"] {
      body = call.body.replace(`"loss":77`, `"loss":` + loss)
      expect ann.post(call.path, body).status() == 400
    }

    expect fields_shown(ann, storm) == ""
  })
}

test "another's draft shows only as a taken square, and can't be guessed at or changed" {
  play(() => {
    (storm, (ann, _), (bo, _)) = (open_storm(), invited("Ann"), invited("Bo"))
    report_fields(ann, storm, "A1 wheat 30")
    expect bo.send(Server.maps.of_storm(storm)).taken == [at("A1")]
    expect fields_shown(bo, storm) == "" and fields_shown(signed_in("admin"), storm) == ""
    for guess in [wheat(30), wheat(31)] {
      expect bo.send(Server.reports.change(storm, at("A1"), Edit.of(guess, wheat(5)))) fails e
        and e.kind is :not_found
      expect bo.send(Server.reports.remove(storm, at("A1"), Seen.of(guess))) fails e
        and e.kind is :not_found
    }
  })
}

test "a supervisor doesn't report fields" {
  play(() => {
    expect report_fields(signed_in("admin"), open_storm(), "A1 wheat 30") fails e
      and e.kind is :forbidden
  })
}

// Each seed runs the tasks in another order.
test "of three adjusters who report one field at once, exactly one gets it" (_: sim.Seed) {
  play(() => {
    storm = open_storm()
    crew = ["Ann", "Bo", "Cy"].map(name => invited(name).0)
    call = Server.reports.add(storm, at("A1"), wheat(30))
    simulate(only: [], () => {
      replies = tasks.map_index(crew.size, i => crew[i].post_call(call))
      expect replies.count(reply => reply.status() == 200) == 1
      expect replies.count(reply => reply.contains("Another adjuster has already")) == 2
      expect crew.count(adjuster => fields_shown(adjuster, storm) == "A1 wheat 30") == 1
    })
  })
}

test "a report that's sent again after the server is killed succeeds, and is saved once" {
  play(() => {
    (storm, (ann, _)) = (open_storm(), invited("Ann"))
    same_call = ann.with_header("idempotency-key", "first-report")
    report_fields(same_call, storm, "A1 wheat 30")
    kill()
    start([])
    report_fields(same_call, storm, "A1 wheat 30")
    expect fields_shown(ann, storm) == "A1 wheat 30"
  })
}

// ## Making drafts final

test "an adjuster sees the neighbors once their own estimates for that storm are final" {
  play(() => {
    (storm, other_storm) = (open_storm(), open_storm("Biggar"))
    ((ann, _), (bo, _), (cy, _)) = (invited("Ann"), invited("Bo"), invited("Cy"))
    report_as_final(ann, storm, "A1 wheat 30")
    report_fields(bo, storm, "B1 wheat 50")
    report_fields(cy, storm, "C1 wheat 70")
    report_as_final(bo, other_storm, "A1 oats 5")
    expect fields_shown(bo, storm) == "B1 wheat 50"
    expect fields_shown(signed_in("admin"), storm) == "A1 wheat 30"

    bo.send(making_final(bo, storm))
    expect fields_shown(each(copy ann, copy bo), storm) == "A1 wheat 30, B1 wheat 50"
    expect fields_shown(cy, storm) == "C1 wheat 70"
  })
}

test "after that, they can't add, change or remove a field" {
  play(() => {
    (storm, (ann, _)) = (open_storm(), invited("Ann"))
    report_as_final(ann, storm, "A1 wheat 30")
    refusal = "You can see this storm's map, so your estimates are final."
    expect report_fields(ann, storm, "B1 wheat 5") fails e and e.message == refusal
    expect ann.send(Server.reports.change(storm, at("A1"), Edit.of(wheat(30), wheat(5)))) fails e
      and e.message == refusal
    expect ann.send(Server.reports.remove(storm, at("A1"), Seen.of(wheat(30)))) fails e
      and e.message == refusal
    expect ann.send(making_final(ann, storm)) fails e and e.message == refusal
  })
}

test "nobody finishes a storm with no drafts, or with one that they haven't seen" {
  play(() => {
    (storm, (ann, _)) = (open_storm(), invited("Ann"))
    expect ann.send(making_final(ann, storm)) fails e
      and e.message == "Report at least one field first."
    report_fields(ann, storm, "A1 wheat 30")
    out_of_date = making_final(ann, storm)
    report_fields(ann, storm, "B1 wheat 50")
    expect ann.send(out_of_date) fails e and e.message.starts_with("Your drafts have changed")
  })
}

test "a change that races with making drafts final is either seen or refused" (_: sim.Seed) {
  play(() => {
    (storm, (ann, _)) = (open_storm(), invited("Ann"))
    report_fields(ann, storm, "A1 wheat 30")
    racers = [making_final(ann, storm), Server.reports.add(storm, at("B1"), wheat(50))]
    simulate(only: [], () => {
      replies = tasks.map_index(racers.size, i => ann.post_call(racers[i]))
      expect replies.count(reply => reply.status() == 200) == 1
      (shown, standing) = (fields_shown(ann, storm), ann.send(Server.maps.of_storm(storm)).standing)
      if replies[0].status() == 200 {
        expect shown == "A1 wheat 30" and standing is :finished
      } else {
        expect shown == "A1 wheat 30, B1 wheat 50" and standing is :reporting
      }
    })
  })
}

test "drafts become final once, and none is lost, even if the server crashes or its disk fails" {
  play(() => {
    (storm, (ann, _), (bo, _)) = (open_storm(), invited("Ann"), invited("Bo"))
    report_as_final(bo, storm, "C1 wheat 70")
    report_fields(ann, storm, "A1 wheat 30, B1 wheat 50")
    (call, same_call) = (making_final(ann, storm), ann.with_header("idempotency-key", "final"))
    _ = simulate(() => same_call.post_call(call))
    same_call.send(call)
    expect fields_shown(ann, storm) == "A1 wheat 30, B1 wheat 50, C1 wheat 70"
  })
}

test "an adjuster who is promoted with drafts sees no others until those are final" {
  play(() => {
    (storm, (ann, _), (bo, bo_id)) = (open_storm(), invited("Ann"), invited("Bo"))
    report_as_final(ann, storm, "A1 wheat 30")
    report_fields(bo, storm, "B1 wheat 50")
    signed_in("admin").send(Server.people.set_role(bo_id, :supervisor))
    expect fields_shown(bo, storm) == "B1 wheat 50"
    bo.send(making_final(bo, storm))
    expect fields_shown(bo, storm) == "A1 wheat 30, B1 wheat 50"
  })
}

test "a supervisor who becomes an adjuster can't report where they could see the estimates" {
  play(() => {
    (seen, unseen, begun) = (open_storm(), open_storm("Biggar"), open_storm("Eston"))
    (admin, (ann, _), (bo, bo_id)) = (signed_in("admin"), invited("Ann"), invited("Bo"))
    report_as_final(ann, seen, "A1 wheat 30")
    report_fields(ann, unseen, "A1 wheat 30")
    report_as_final(ann, begun, "A1 wheat 30")
    report_fields(bo, begun, "C1 wheat 50")

    // Giving an adjuster the role that they already have changes nothing.
    admin.send(Server.people.set_role(bo_id, :adjuster))
    expect fields_shown(bo, seen) == ""

    admin.send(Server.people.set_role(bo_id, :supervisor))
    admin.send(Server.people.set_role(bo_id, :adjuster))
    expect report_fields(bo, seen, "B1 wheat 30") fails e and e.kind is :forbidden
    for storm in [unseen, begun] { report_fields(bo, storm, "B1 wheat 30") }
  })
}
