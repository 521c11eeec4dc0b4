import test_tabs { css }
import server/scenarios
import ./helpers/accounts { invited, signed_in }
import ./helpers/requests { fields_shown, making_final, open_storm, report_as_final, report_fields }
import ./main { play }

with scenarios, test_tabs

test "a supervisor sees who has finished, and clears one adjuster's drafts in one storm" {
  play(() => {
    (storm, other_storm) = (open_storm(), open_storm("Biggar"))
    ((ann, _), (bo, _), (cy, _)) = (invited("Ann"), invited("Bo"), invited("Cy"))
    report_as_final(ann, storm, "A1 wheat 80, A2 wheat 70, A3 wheat 60")
    report_fields(bo, storm, "B1 wheat 50, B2 wheat 40")
    report_fields(bo, other_storm, "A1 oats 5")
    report_fields(cy, storm, "C1 wheat 30")
    tab = signed_in("admin").open_tab("/storms/{storm}")
    tab.click("Crew (1 of 3 final)")
    [first, second, third] = tab.texts(css(".crew small")) else never
    expect first == "2 drafts" and second == "1 draft"
    expect third.starts_with("3 fields, final since Mar 1, 2027")

    tab.click("Clear Bo's drafts")
    tab.click("Delete drafts")
    expect tab.is_visible("Crew (1 of 2 final)")
    report_fields(cy, storm, "B1 wheat 45")
    expect fields_shown(cy, storm) == "B1 wheat 45, C1 wheat 30"
    expect fields_shown(bo, storm) == "" and fields_shown(bo, other_storm) == "A1 oats 5"
    expect not ann.open_tab("/storms/{storm}").screen().contains("Crew")
  })
}

test "drafts aren't cleared by an adjuster, or if their owner has since added more or finished" {
  play(() => {
    (storm, admin, (bo, bo_id)) = (open_storm(), signed_in("admin"), invited("Bo"))
    report_fields(bo, storm, "B1 wheat 50, B2 wheat 40")
    clearing = Server.crew.clear_drafts(storm, bo_id, Seen.of(2))
    expect invited("Ann").0.send(clearing) fails e and e.kind is :forbidden
    expect admin.send(Server.crew.clear_drafts(storm, bo_id, Seen.of(1))) fails e
      and e.message == "They're still working on this storm."
    bo.send(making_final(bo, storm))
    expect admin.send(clearing) fails e and e.message.contains("made their estimates final")
    expect fields_shown(bo, storm) == "B1 wheat 50, B2 wheat 40"
  })
}
