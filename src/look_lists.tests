import test_tabs { css }
import server/scenarios
import ./helpers/accounts { invited, signed_in }
import ./helpers/requests {
  at, open_storm, pick_field, report_as_final, send_to, void_call, wheat, withdraw_call,
}
import ./main { play }
import ./second_looks

with scenarios, test_tabs

test "an inspector is told where to go and nothing of the first estimate, and records a result" {
  play(() => {
    (storm, admin, (bo, bo_id)) = (open_storm(), signed_in("admin"), invited("Bo"))
    report_as_final(invited("Ann Lee").0, storm, "A1 wheat 83, A2 wheat 83")
    for label in ["A1", "A2"] { send_to(admin, bo_id, storm, label) }
    tab = bo.open_tab("/second-looks")
    expect tab.texts(css(".to-do")) == ["2"]
    tab.click("Record A1, Rosetown")
    tab.type(css("dialog select"), "durum")
    tab.type("Loss (%)", "55")
    tab.click("Record")
    expect tab.texts(css(".errand h3")) == ["Field A2", "Field A1"]
    expect tab.is_visible("You found 55% lost, in durum.") and tab.texts(css(".to-do")) == ["1"]
    expect not tab.received_text().contains(each("Ann Lee", `"loss":83`))
  })
}

test "the supervisor's table sets each result beside the first estimate" {
  play(() => {
    (storm, admin) = (open_storm(), signed_in("admin"))
    ((bo, bo_id), (cy, cy_id)) = (invited("Bo"), invited("Cy"))
    tab = admin.open_tab("/second-looks")
    expect tab.has_text(css("main"), "No fields are picked.")
    report_as_final(invited("Ann").0, storm, "A1 wheat 80, B1 oats 20, C1 oats 30, D1 oats 40")
    report_as_final(cy, storm, "F4 flax 1")
    for (id, label) in [(bo_id, "A1"), (cy_id, "B1"), (cy_id, "C1")] {
      send_to(admin, id, storm, label)
    }

    pick_field(admin, storm, "D1")
    bo.send(Server.second_looks.record(storm, at("A1"), wheat(55)))
    cy.send(Server.second_looks.record(storm, at("B1"), wheat(21)))
    test_tabs.wait(5s)
    expect tab.texts(css(".look-table td")).chunks(6).map(row => row.join(" | ")) == [
      "A1 | Rosetown | Done blind | 80% Ann | 55% Bo | 25 points lower",
      "B1 | Rosetown | Done | 20% Ann | 21% Cy | 1 point higher, as wheat",
      "C1 | Rosetown | Waiting | 30% Ann | Cy | ",
      "D1 | Rosetown | Nobody sent | 40% Ann |  | ",
    ]
    tab.click("D1")
    expect tab.is_visible("Nobody has been sent yet.")
  })
}

test "an inspector whose field was withdrawn as they sent their result is told so" {
  play(() => {
    (storm, admin, (bo, bo_id)) = (open_storm(), signed_in("admin"), invited("Bo"))
    report_as_final(invited("Ann").0, storm, "A1 wheat 80")
    send_to(admin, bo_id, storm, "A1")
    tab = bo.open_tab("/second-looks")
    tab.click("Record A1, Rosetown")
    tab.type("Loss (%)", "55")
    tab.set_network(:late_request(3s), only: "second_looks/record")
    tab.click("Record")
    admin.send(withdraw_call(admin, storm, "A1", bo_id))
    test_tabs.wait(4s)
    expect tab.screen().contains("It may have been withdrawn.")
  })
}

test "both lists keep a result whose estimate was voided, beside the next one at that square" {
  play(() => {
    (storm, admin, (ann, ann_id), (di, di_id)) =
      (open_storm(), signed_in("admin"), invited("Ann"), invited("Di"))
    tab = di.open_tab("/second-looks")
    for (adjuster, first, second) in [(ann, 80, 20), (invited("Bo").0, 30, 25)] {
      report_as_final(adjuster, storm, "A1 wheat {first}")
      send_to(admin, di_id, storm, "A1")
      test_tabs.wait(5s)
      tab.click("Record A1, Rosetown")
      tab.type("Loss (%)", "{second}")
      tab.click("Record")
      if first == 80 { admin.send(void_call(storm, "A1", ann_id)) }
    }

    expect tab.texts(css(".errand .loss-chip")) == ["25%", "20%"]
    cells = admin.open_tab("/second-looks").texts(css(".look-table td"))
    expect cells.chunks(6).map(row => row.join(" | ")) == [
      "A1 | Rosetown | Done blind | 30% Bo | 25% Di | 5 points lower",
      "A1 | Rosetown | Done blind | 80% Ann Voided | 20% Di | 60 points lower",
    ]
  })
}
