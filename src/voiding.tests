import calls { Edit }
import sim
import tasks
import test_tabs { css }
import server/scenarios { TestClient, kill, start, wait }
import ./helpers/accounts { invited, signed_in }
import ./helpers/pages { panel_has, square, void_by_form }
import ./helpers/requests {
  at, fields_shown, hail, making_final, open_storm, pick_field, report_as_final, report_fields,
  send_to, void_call, wheat,
}
import ./helpers/scenes { Trio }
import ./look_lists
import ./main { play }
import ./maps
import ./pairs
import ./people
import ./second_looks
import ./storms { StormDetails }

with scenarios

data Mistake { storm: Text, crew: Trio }

// Bo has made B3 final by mistake, which gives him a third fence with Ann.
fn Mistake.new() -> Mistake {
  storm = signed_in("admin").send(Server.storms.open(StormDetails { ..hail(), columns: 4 }))
  crew = Trio()
  report_as_final(crew.ann, storm, "A1 wheat 40, A2 wheat 40, A3 wheat 40")
  report_as_final(crew.bo, storm, "B1 wheat 30, B2 wheat 30, B3 wheat 3")
  Mistake { storm, crew }
}

fn Mistake.void_b3(self) { @crew.sue.send(void_call(@storm, "B3", @crew.bo_id)) }

test "a voided estimate leaves the map, the pairs, the suggestions and the counts" {
  play(() => {
    scene = Mistake()
    Mistake { storm, crew: Trio { sue, .. } } = scene
    [before] = sue.send(Server.pairs.across_storms(none)).pairs else never
    expect before.higher.name == "Ann"
      and before.verdict is :pattern
      and before.gaps == [37, 10, 10]

    scene.void_b3()
    expect fields_shown(sue, storm)
      == "A1 wheat 40, B1 wheat 30, A2 wheat 40, B2 wheat 30, A3 wheat 40"
    map = sue.send(Server.maps.of_storm(storm))
    review = map.review else never
    [after] = review.pairs else never
    expect after.verdict is not :pattern and after.gaps == [10, 10] and map.steps.size == 2
    expect sue.send(Server.pairs.across_storms(none)).pairs == [after]
    expect review.suggested.is_empty() and review.crew.map(it => it.field_count) == [3, 2]
    [card] = sue.send(Server.storms.list(none)).storms else never
    expect card.overview.path.size == 5 and card.overview.pattern_count == 0
  })
}

test "a reason has 1 to 300 characters" {
  play(() => {
    Mistake { storm, crew: Trio { sue, bo_id, .. } } = Mistake()
    call = void_call(storm, "B3", bo_id)
    for reason in [Text(""), "  ", "é".repeat(301)] {
      expect sue.post(call.path, call.body.replace("Wrong square", reason)).status() == 400
    }

    sue.send(void_call(storm, "B3", bo_id, "é".repeat(300)))
  })
}

test "the square is free for someone who is still reporting, and a stale void spares their field" {
  play(() => {
    (scene, (cy, cy_id)) = (Mistake(), invited("Cy"))
    Mistake { storm, crew: Trio { sue, ann, bo, ann_id, .. } } = scene
    scene.void_b3()
    for finished in [ann, bo, sue] {
      expect report_fields(finished, storm, "B3 wheat 40") fails e and e.kind is :forbidden
    }

    report_fields(cy, storm, "B3 wheat 45")
    no_final = "B3 has no final estimate. It may have been voided already."
    expect sue.send(void_call(storm, "B3", cy_id)) fails e and e.message == no_final
    expect scene.void_b3() fails e and e.message == no_final
    cy.send(making_final(cy, storm))
    expect scene.void_b3() fails e and e.code == "changed_elsewhere"

    steps = sue.send(Server.maps.of_storm(storm)).steps.filter(it => it.high.square == at("B3"))
    expect steps.map(it => "{it.high.adjuster} {it.points} over {it.low.adjuster} {it.low.square}")
      == ["Cy 15 over Bo B2", "Cy 5 over Ann A3"]
    expect bo.send(void_call(storm, "A1", ann_id)) fails e and e.kind is :forbidden
  })
}

test "a supervisor doesn't void their own field, or any in a storm where they have drafts" {
  play(() => {
    (storm, admin, (di, di_id), (ed, ed_id)) =
      (open_storm(), signed_in("admin"), invited("Di"), invited("Ed"))
    report_as_final(di, storm, "A1 wheat 90, A2 wheat 80")
    report_fields(ed, storm, "B1 wheat 50")
    pick_field(admin, storm, "A1")
    for id in [di_id, ed_id] { admin.send(Server.people.set_role(id, :supervisor)) }
    for label in ["A1", "A2"] {
      call = void_call(storm, label, di_id)
      expect di.send(call) fails e
        and e.message == "{label} is your own field, so ask another supervisor."
      expect ed.send(call) fails e and e.message.contains("while you have drafts")
      admin.send(call)
    }
  })
}

test "a storm whose only field was voided can't shrink or go, and nobody who saw it can report" {
  play(() => {
    (storm, admin, (bo, bo_id), (sue, sue_id)) =
      (open_storm(), signed_in("admin"), invited("Bo"), invited("Sue", :supervisor))
    report_as_final(bo, storm, "A1 wheat 30")
    sue.send(void_call(storm, "A1", bo_id))
    shrinking = Edit.of(hail(), StormDetails { ..hail(), rows: 3 })
    expect sue.send(Server.storms.change(storm, shrinking)) fails e
      and e.message.contains("not shrink")
    expect sue.send(Server.storms.delete(storm, Seen.of(hail()))) fails e
      and e.message.contains("can't be deleted")

    admin.send(Server.people.set_role(sue_id, :adjuster))
    for person in [bo, sue] {
      expect report_fields(person, storm, "A1 wheat 30") fails e and e.kind is :forbidden
    }
  })
}

// ## Who sees a voided estimate

// The voided estimates that this person is shown.
fn voided_shown(person: TestClient, storm_id: Str) -> List<Text> {
  person.send(Server.maps.of_storm(storm_id)).voided.map(it => {
    "{it.square} {it.adjuster.name} {it.report.crop.name} {it.report.loss}, {it.voided_by}: {it.reason}"
  })
}

test "after a restart, a voided estimate is shown to supervisors and its adjuster alone" {
  play(() => {
    (scene, (cy, cy_id)) = (Mistake(), invited("Cy"))
    Mistake { storm, crew: Trio { sue, ann, bo, .. } } = scene
    report_fields(cy, storm, "D4 wheat 50")
    before = sue.send(Server.maps.of_storm(storm)).review?.crew.last()?.final_at else never
    wait(1h)
    scene.void_b3()
    kill()
    start([])
    for person in [sue, bo, signed_in("admin")] {
      expect voided_shown(person, storm) == ["B3 Bo wheat 3, Sue: Wrong square"]
      expect 1h <= person.send(Server.maps.of_storm(storm)).voided[0].at - before < 61m
    }

    expect voided_shown(ann, storm).is_empty() and voided_shown(cy, storm).is_empty()
    expect not cy.send(Server.maps.of_storm(storm)).taken.has(at("B3"))

    // He can still report there, since he has a draft.
    signed_in("admin").send(Server.people.set_role(cy_id, :supervisor))
    expect voided_shown(cy, storm).is_empty()
  })
}

test "a square is voided twice, and an adjuster with no field left is still final" {
  play(() => {
    (scene, (cy, cy_id)) = (Mistake(), invited("Cy"))
    Mistake { storm, crew: Trio { sue, bo, .. } } = scene
    scene.void_b3()
    report_as_final(cy, storm, "B3 wheat 45")
    sue.send(void_call(storm, "B3", cy_id, "Too high"))
    (cys, bos) = ("B3 Cy wheat 45, Sue: Too high", "B3 Bo wheat 3, Sue: Wrong square")
    expect voided_shown(sue, storm) == [cys, bos]
    expect voided_shown(cy, storm) == [cys] and voided_shown(bo, storm) == [bos]

    expect cy.send(Server.maps.of_storm(storm)).fields.size == 5
    expect report_fields(cy, storm, "B3 wheat 40") fails e and e.kind is :forbidden
    crew = sue.send(Server.maps.of_storm(storm)).review?.crew else never
    expect crew.map(it => "{it.adjuster.name} {it.field_count}") == ["Ann 3", "Bo 2", "Cy 0"]
    expect crew.all(it => it.final_at is not none)
  })
}

// ## Second looks

test "an open second look is withdrawn, and a recorded one stays with the voided estimate" {
  play(() => {
    (scene, (cy, cy_id), (di, di_id), (ed, _)) =
      (Mistake(), invited("Cy"), invited("Di"), invited("Ed"))
    Mistake { storm, crew: Trio { sue, ann_id, .. } } = scene
    scene.void_b3()
    report_as_final(cy, storm, "B3 wheat 45")
    for label in ["B3", "A1"] { send_to(sue, di_id, storm, label) }
    di.send(Server.second_looks.record(storm, at("B3"), wheat(20)))
    for (label, id) in [("B3", cy_id), ("A1", ann_id)] { sue.send(void_call(storm, label, id)) }
    for label in ["A1", "B3"] {
      expect di.send(Server.second_looks.record(storm, at(label), wheat(25))) fails e
        and e.kind is :not_found
    }

    report_as_final(ed, storm, "B3 wheat 50")
    [errand] = di.send(Server.look_lists.mine()) else never
    expect errand.square == at("B3") and errand.found == wheat(20)
    expect voided_shown(di, storm).is_empty()
    [look] = sue.send(Server.look_lists.all()) else never
    expect look.first == wheat(45) and look.second == wheat(20) and look.inspector?.name == "Di"
    expect look.is_voided and look.was_blind
    map = sue.send(Server.maps.of_storm(storm))
    expect map.voided.map(it => (it.report.loss, it.look)) == [(40, none), (45, look), (3, none)]
    expect cy.send(Server.maps.of_storm(storm)).voided.map(it => it.look) == [none]

    // Ed's estimate starts afresh.
    expect map.review?.looks == []
    pick_field(sue, storm, "B3")
  })
}

test "if a result crosses two voids, one void happens, and a result that's accepted is kept" (
  _: sim.Seed,
) {
  play(() => {
    (Mistake { storm, crew: Trio { sue, bo_id, .. } }, (di, di_id)) = (Mistake(), invited("Di"))
    send_to(sue, di_id, storm, "B3")
    racers = [
      (copy di, Server.second_looks.record(storm, at("B3"), wheat(20))),
      (copy sue, void_call(storm, "B3", bo_id)),
      (signed_in("admin"), void_call(storm, "B3", bo_id)),
    ]

    simulate(only: [], () => {
      worked = tasks.map_index(3, i => racers[i].0.post_call(racers[i].1).status() == 200)
      expect worked[1] != worked[2]
      [voided] = sue.send(Server.maps.of_storm(storm)).voided else never
      expect voided.voided_by == if worked[1] { "Sue" } else { "Admin" }
      expect (voided.look?.second == wheat(20)) == worked[0]
      expect di.send(Server.look_lists.mine()).is_empty() != worked[0]
    })
  })
}

test "a void happens once, and loses nothing, even if the server crashes or its disk fails" {
  play(() => {
    (Mistake { storm, crew: Trio { sue, bo_id, .. } }, (di, di_id)) = (Mistake(), invited("Di"))
    send_to(sue, di_id, storm, "B3")
    di.send(Server.second_looks.record(storm, at("B3"), wheat(20)))
    (call, same_call) = (void_call(storm, "B3", bo_id), sue.with_header("idempotency-key", "void"))
    _ = simulate(() => same_call.post_call(call))
    same_call.send(call)
    expect voided_shown(sue, storm) == ["B3 Bo wheat 3, Sue: Wrong square"]
    expect sue.send(Server.look_lists.all()).map(look => look.second) == [wheat(20)]
  })
}

// ## The page

test "a supervisor voids a field from its panel, once they've given a reason" with test_tabs {
  play(() => {
    Mistake { storm, crew: Trio { sue, .. } } = Mistake()
    tab = sue.open_tab("/storms/{storm}")
    expect tab.texts(css(".pair .badge")) == ["Pattern", "Slope not checked"]
    tab.click(square("B3"))
    for reason in [Text("  "), "x".repeat(301)] {
      void_by_form(tab, reason)
      expect tab.is_visible("Void Bo's 3% at B3?") and tab.value("Reason") == reason
      expect tab.is_visible("Give a reason of up to 300 characters.")
      tab.click("Cancel")
    }

    expect tab.is_visible("Hail of Jul 14, 2026 · 6 fields reported")
    void_by_form(tab, "Wrong square")
    expect tab.is_visible("The estimate is voided.") and tab.count(css("dialog")) == 0
    expect tab.is_visible("Hail of Jul 14, 2026 · 5 fields reported")
    expect tab.texts(css(".square b")) == ["40", "30", "40", "30", "40"]
    expect tab.texts(css(".step")) == ["10", "10"] and tab.is_focused(square("B3"))
    tab.click("Close")
    expect tab.texts(css(".pair .badge")) == ["Too few fences"]
    tab.click("Pairs")
    expect tab.texts(css(".pair .badge")) == ["Too few fences"]
  })
}

test "a voided square is marked and explained only for those who may see it" with test_tabs {
  play(() => {
    (scene, (cy, _)) = (Mistake(), invited("Cy"))
    scene.void_b3()
    address = "/storms/{scene.storm}?square=B3"
    for person in [scene.crew.sue, scene.crew.bo] {
      tab = person.open_tab(address)
      expect tab.count(css("#square-B3 ~ .void-mark")) == 1
      expect tab.has_text(css(".voided"), "3%") and panel_has(tab, "Wheat, assessed by Bo")
      expect panel_has(tab, "Voided by Sue, Mar 1, 2027") and panel_has(tab, "Reason: Wrong square")
      expect not tab.is_visible("Void this estimate")
    }

    (finished, reporting) = (scene.crew.ann.open_tab(address), cy.open_tab(address))
    expect panel_has(finished, "Nobody has reported this field.")
      and reporting.is_visible("Save draft")
    for tab in [finished, reporting] {
      expect tab.count(css(".void-mark")) == 0 and tab.count(css(".voided")) == 0
      expect not tab.received_text().contains("Wrong square")
    }

    finished.click(square("B2"))
    expect not finished.is_visible("Void this estimate")
  })
}

test "a field's panel has each voided estimate with its own second look" with test_tabs {
  play(() => {
    (scene, (cy, cy_id), (di, di_id)) = (Mistake(), invited("Cy"), invited("Di"))
    Mistake { storm, crew: Trio { sue, .. } } = scene
    scene.void_b3()
    report_as_final(cy, storm, "B3 wheat 45")
    send_to(sue, di_id, storm, "B3")
    di.send(Server.second_looks.record(storm, at("B3"), wheat(20)))
    sue.send(void_call(storm, "B3", cy_id))
    report_as_final(invited("Ed").0, storm, "B3 wheat 50")
    tab = sue.open_tab("/storms/{storm}?square=B3")
    expect tab.texts(css(".voided .loss-chip")) == ["45%", "20%", "3%"]
    expect tab.has_text(css(".voided .outcome"), "25 points lower") and panel_has(tab, "by Di")
    expect tab.is_visible("Pick for a second look") and tab.count(css(".look-mark")) == 0
    expect cy.open_tab("/storms/{storm}?square=B3").texts(css(".voided .loss-chip")) == ["45%"]
  })
}

test "a page that still shows the old estimate doesn't void the new one" with test_tabs {
  play(() => {
    (scene, (cy, _), is_sent) = (Mistake(), invited("Cy"), each(true, false))
    tab = scene.crew.sue.open_tab("/storms/{scene.storm}?square=B3")
    tab.click("Void this estimate")
    tab.type("Reason", "Too low")
    tab.set_network(:offline)
    if is_sent { tab.click("Void estimate") }
    scene.void_b3()
    report_as_final(cy, scene.storm, "B3 wheat 45")
    tab.set_network(:ok)
    test_tabs.wait(20s)
    expect tab.screen().contains("B3 has a newer estimate than the one that you saw.") == is_sent
    expect tab.count(css("dialog")) == 0 and panel_has(tab, "Assessed by Cy")
    expect voided_shown(scene.crew.sue, scene.storm) == ["B3 Bo wheat 3, Sue: Wrong square"]
  })
}

test "a storm whose only field was voided isn't offered for deleting" with test_tabs {
  play(() => {
    (storm, (bo, bo_id)) = (open_storm(), invited("Bo"))
    report_as_final(bo, storm, "A1 wheat 30")
    signed_in("admin").send(void_call(storm, "A1", bo_id))
    tab = signed_in("admin").open_tab("/storms/{storm}")
    tab.click("Edit storm")
    expect tab.is_visible("Save") and not tab.is_visible("Delete storm")
  })
}
