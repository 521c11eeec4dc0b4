import test_tabs { css }
import server/scenarios
import ./helpers/accounts { invited, signed_in }
import ./helpers/pages { panel_has, square }
import ./helpers/requests { at, open_storm, pick_field, report_as_final, send_to, void_call, wheat }
import ./helpers/scenes { Trio, report_strips }
import ./main { play }
import ./people
import ./second_looks

with scenarios, test_tabs

test "the fields that add most to a pattern are suggested, until they're picked" {
  play(() => {
    // Bo is higher by 10 and 15 at B1, 20 at B2, and 5 at C2. Cy's large step isn't a pattern.
    storm = open_storm()
    report_as_final(invited("Ann").0, storm, "A1 wheat 40, C1 wheat 35, A2 oats 10, C3 flax 0")
    report_as_final(invited("Bo").0, storm, "B1 wheat 50, B2 oats 30, C2 flax 5")
    report_as_final(invited("Cy").0, storm, "D3 flax 100")
    tab = signed_in("admin").open_tab("/storms/{storm}")
    expect tab.texts(css(".suggested button")) == ["B1", "A2", "B2", "C1", "A1"]
    tab.click("Look at B1")
    tab.click("Pick for a second look")
    expect tab.count(css("#square-B1 ~ .look-mark:not(.done)")) == 1
    tab.click("Close")
    expect tab.texts(css(".suggested button")) == ["A2", "B2", "C1", "A1", "C2"]
  })
}

test "a supervisor sends someone from the map, and sees their result come in" {
  play(() => {
    (storm, (cy, cy_id)) = (open_storm(), invited("Cy"))
    report_as_final(invited("Ann").0, storm, "A1 wheat 80")
    report_as_final(invited("Bo").0, storm, "B1 wheat 50")
    signed_in("admin").send(Server.people.set_disabled(invited("Di").1, true))
    tab = signed_in("admin").open_tab("/storms/{storm}?square=A1")
    tab.click("Pick for a second look")
    expect tab.texts(css("aside option"))
      == ["Choose someone", "Cy", "Admin (can see the map)", "Bo (can see the map)"]
    tab.type(css("aside select"), cy_id)
    tab.click("Send")
    expect tab.is_visible("Waiting for Cy.")

    cy.send(Server.second_looks.record(storm, at("A1"), wheat(55)))
    expect test_tabs.becomes_true(5s, () => tab.has_text(css(".outcome"), "25 points lower"))
    expect panel_has(tab, "They hadn't seen the first estimate.") and not tab.is_visible("Withdraw")
    expect tab.count(css("#square-A1 ~ .look-mark.done")) == 1

    // The map and its step still go by the first estimate.
    expect tab.texts(css(".square b")) == ["80", "50"] and tab.texts(css(".step")) == ["30"]
  })
}

test "a pick can be withdrawn, and the first adjuster never sees it" {
  play(() => {
    (storm, admin, (ann, _)) = (open_storm(), signed_in("admin"), invited("Ann"))
    report_as_final(ann, storm, "A1 wheat 80")
    send_to(admin, invited("Bo").1, storm, "A1")
    truck = ann.open_tab("/storms/{storm}?square=A1")
    expect truck.count(css(".look-mark")) == 0 and not truck.has_text(css("main"), "econd look")

    office = admin.open_tab("/storms/{storm}?square=A1")
    office.click("Withdraw")
    expect office.is_visible("Pick for a second look") and office.count(css(".look-mark")) == 0
  })
}

test "a field that goes against the pattern isn't suggested" {
  play(() => {
    storm = open_storm()
    report_as_final(invited("Ann").0, storm, "B2 rye 10, E1 rye 50")
    report_as_final(invited("Bo").0, storm, "B1 rye 20, A2 rye 30, C2 rye 40, B3 rye 50, F1 rye 45")
    admin = signed_in("admin")
    pick_field(admin, storm, "B2")
    expect admin.open_tab("/storms/{storm}").texts(css(".suggested button"))
      == ["B3", "C2", "A2", "B1"]
  })
}

test "a supervisor may take a second look, and it's marked as not blind" {
  play(() => {
    (storm, (sue, sue_id)) = (open_storm(), invited("Sue", :supervisor))
    report_as_final(invited("Ann").0, storm, "A1 wheat 80")
    send_to(sue, sue_id, storm, "A1")
    sue.send(Server.second_looks.record(storm, at("A1"), wheat(80)))
    tab = sue.open_tab("/storms/{storm}?square=A1")
    expect panel_has(tab, "The same") and panel_has(tab, "They could see the first estimate.")
  })
}

test "a supervisor sees the second looks at their own fields, and is offered nothing there" {
  play(() => {
    (storm, admin, (di, di_id), (_, ed_id)) =
      (open_storm(), signed_in("admin"), invited("Di"), invited("Ed"))
    report_as_final(di, storm, "A1 wheat 90, A2 wheat 80, A3 wheat 70")
    report_as_final(invited("Bo").0, storm, "B1 wheat 10, B2 wheat 10, B3 wheat 10")
    send_to(admin, ed_id, storm, "A1")
    admin.send(Server.people.set_role(di_id, :supervisor))
    tab = di.open_tab("/storms/{storm}")
    expect tab.texts(css(".suggested button")) == ["B1", "B2", "B3"]
    for label in ["A2", "A1"] {
      tab.click(square(label))
      expect panel_has(tab, "This is your own field, so leave it to another supervisor.")
      expect tab.count(css("aside button")) == 1 and tab.is_visible("Close")
    }

    expect tab.is_visible("Waiting for Ed.")
    tab.click(square("B1"))
    tab.click("Pick for a second look")
    expect tab.is_visible("Withdraw") and not panel_has(tab, "your own field")
  })
}

test "patterns that may be the storm only fill the places that are left" {
  play(() => {
    crew = Trio()
    storm = crew.strips(List.filled(3, Text("10 40 70 100")))
    report_strips(
      invited("Cy").0,
      invited("Di").0,
      storm,
      List.filled(3, Text("20 20 30 30")),
      first_row: 5,
    )
    tab = crew.sue.open_tab("/storms/{storm}")
    expect tab.texts(css(".suggested button")) == ["B5", "C5", "B6", "C6", "B7"]
    for label in ["B5", "C5"] { pick_field(crew.sue, storm, label) }
    tab.reload()
    expect tab.texts(css(".suggested button")) == ["B6", "C6", "B7", "C7", "B1"]
  })
}

test "a field in both kinds of pattern is suggested once, for its points in the first kind" {
  play(() => {
    // Cy is 1, 2 and 3 points above Bo, and neither has a field in line to give a slope.
    (crew, storm) = (Trio(), open_storm())
    report_as_final(
      crew.ann,
      storm,
      "A1 rye 10, B1 rye 20, A2 rye 10, B2 rye 20, A3 rye 10, B3 rye 20",
    )
    report_as_final(crew.bo, storm, "C1 rye 30, C2 rye 30, C3 rye 30")
    report_as_final(invited("Cy").0, storm, "D1 rye 31, D2 rye 32, D3 rye 33")
    for label in ["D1", "D2", "D3"] { pick_field(crew.sue, storm, label) }
    tab = crew.sue.open_tab("/storms/{storm}")
    expect tab.texts(css(".mark")) == ["Slope not checked", "May be the storm"]
    expect tab.texts(css(".suggested button")) == ["C3", "C2", "C1", "B1", "B2"]
  })
}

// ## Pages that are out of date

const newer = "C1 has a newer estimate than the one that you saw."

test "a pick from a page that shows a voided estimate is refused, and spares the newer one" {
  play(() => {
    (storm, (bo, bo_id), (di, _)) = (open_storm(), invited("Bo"), invited("Di", :supervisor))
    report_as_final(bo, storm, "C1 wheat 3")
    tab = invited("Sue", :supervisor).0.open_tab("/storms/{storm}?square=C1")
    tab.set_network(:offline)
    tab.click("Pick for a second look")
    di.send(void_call(storm, "C1", bo_id))
    report_as_final(invited("Cy").0, storm, "C1 wheat 45")
    tab.set_network(:ok)
    test_tabs.wait(20s)
    expect di.send(Server.look_lists.all()).is_empty() and tab.screen().contains(newer)

    expect panel_has(tab, "Assessed by Cy")
    tab.click("Pick for a second look")
    expect di.send(Server.look_lists.all()).map(look => look.first) == [wheat(45)]
  })
}

test "a Send or a Withdraw from such a page is refused, and leaves the newer estimate's pick" {
  play(() => {
    (storm, (ann, ann_id), (bo, bo_id)) = (open_storm(), invited("Ann"), invited("Bo"))
    (sue, di) = (invited("Sue", :supervisor).0, invited("Di", :supervisor).0)
    report_as_final(bo, storm, "C1 wheat 3")
    tab = sue.open_tab("/storms/{storm}?square=C1")
    tab.click("Pick for a second look")
    tab.type(css("aside select"), ann_id)
    tab.set_network(:offline)
    tab.click(each("Send", "Withdraw"))
    di.send(void_call(storm, "C1", bo_id))
    report_as_final(invited("Cy").0, storm, "C1 wheat 45")
    di.open_tab("/storms/{storm}?square=C1").click("Pick for a second look")
    tab.set_network(:ok)
    test_tabs.wait(20s)
    looks = di.send(Server.look_lists.all())
    expect looks.map(look => (look.first, look.inspector)) == [(wheat(45), none)]
    expect ann.send(Server.look_lists.mine()).is_empty() and tab.screen().contains(newer)
  })
}
