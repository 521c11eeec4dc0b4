import test_tabs { css }
import server/scenarios
import ./helpers/accounts { invited, signed_in }
import ./helpers/requests {
  at, open_storm, pick_field, report_as_final, report_fields, send_to, wheat,
}
import ./helpers/scenes { Trio, report_strips }
import ./main { play }
import ./second_looks

with scenarios, test_tabs

test "each person's card shows their own part, and only the losses that they may see" {
  play(() => {
    (storm, admin) = (open_storm(), signed_in("admin"))
    ((ann, _), (bo, _), (cy, cy_id), (di, _)) =
      (invited("Ann"), invited("Bo"), invited("Cy"), invited("Di"))
    report_as_final(ann, storm, "A1 wheat 80, A2 wheat 70, A3 wheat 60, A4 oats 10")
    report_as_final(bo, storm, "B1 wheat 50, B2 wheat 50, B3 wheat 50")
    report_fields(cy, storm, "F1 flax 5, F2 flax 95")
    for label in ["A1", "B1"] { send_to(admin, cy_id, storm, label) }

    expected: List<(scenarios.TestClient, List<Text>, Int)> = [
      (admin, ["1 pattern", "1 still reporting", "2 to look at again"], 2),
      (ann, ["Yours are final"], 2),
      (copy cy, ["You have 2 drafts"], 7),
      (di, ["You haven't started"], 9),
    ]

    for (person, badges, hidden_count) in expected {
      tab = person.open_tab("/")
      expect tab.is_visible("Jul 14, 2026 · 9 fields")
      expect tab.texts(css(".storm-card .badge")) == badges
      expect tab.count(css(".sketch .unseen")) == hidden_count
    }

    expect cy.open_tab("/").count(css(".sketch .shade-9[x='6'][y='2']")) == 1
  })
}

test "a card counts only real patterns, and only second looks that are still to do" {
  play(() => {
    (storm, admin, (bo, bo_id)) = (open_storm(), signed_in("admin"), invited("Bo"))
    report_as_final(invited("Ann").0, storm, "A1 wheat 80, A2 wheat 70")
    report_as_final(bo, storm, "B1 wheat 50, B2 wheat 50")
    send_to(admin, bo_id, storm, "A1")
    bo.send(Server.second_looks.record(storm, at("A1"), wheat(60)))
    for label in ["A2", "B1"] { pick_field(admin, storm, label) }
    tab = admin.open_tab("/")
    expect tab.texts(css(".storm-card .badge")) == ["No pattern", "2 to look at again"]
    expect tab.attribute(css(".sketch"), "viewBox") == "1 1 6 4"
  })
}

test "a card counts the patterns that may be the storm apart from the rest" {
  play(() => {
    crew = Trio()
    storm = crew.strips(List.filled(3, Text("10 40 70 100")))
    expect crew.sue.open_tab("/").texts(css(".storm-card .badge")) == ["1 may be the storm"]
    report_strips(
      invited("Cy").0,
      invited("Di").0,
      storm,
      List.filled(3, Text("20 20 30 30")),
      first_row: 5,
    )
    expect crew.sue.open_tab("/").texts(css(".storm-card .badge"))
      == ["1 pattern", "1 may be the storm"]
  })
}
