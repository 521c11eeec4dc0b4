import test_tabs { BrowserTab, css }
import server/scenarios
import ./helpers/accounts { invited, signed_in }
import ./helpers/pages { slopes_shown, square }
import ./helpers/requests {
  at, open_storm, report_as_final, report_fields, send_to, void_call, wheat,
}
import ./helpers/scenes { Trio, even_fade, steep_steps }
import ./main { play }
import ./second_looks

with scenarios, test_tabs

// Opens this map for a supervisor. Bo's fields are in brackets, and Cy's is a draft.
//
//         A          B          C          D
//   1  wheat 40  [wheat 50]  [wheat 90]  Cy: wheat 5
//   2  [wheat 31]  oats 20   [oats 20]
//   3  flax 70
fn open_map() -> BrowserTab {
  storm = open_storm()
  report_as_final(invited("Ann Lee").0, storm, "A1 wheat 40, B2 oats 20, A3 flax 70")
  report_as_final(invited("Bo").0, storm, "B1 wheat 50, C1 wheat 90, A2 wheat 31, C2 oats 20")
  report_fields(invited("Cy").0, storm, "D1 wheat 5")
  signed_in("admin").open_tab("/storms/{storm}")
}

test "each step is drawn on its own fence, and boldly from ten points" {
  play(() => {
    tab = open_map()
    expect tab.count(css(".step")) == 3
    expect tab.texts(css("#square-A1 ~ .step.east")) == ["10"]
    expect tab.texts(css("#square-A1 ~ .step.south")) == ["9"]
    expect tab.texts(css("#square-B2 ~ .step.east")) == ["0"]
    expect tab.texts(css(".step.large")) == ["10"]
  })
}

test "the table has the largest step first, and says who was higher" {
  play(() => {
    expect open_map().texts(css(".step-table td")).chunks(6).map(row => row.join(" | ")) == [
      "50% Bo, B1 | 40% Ann Lee, A1 | Wheat | 10 | 40 | -30",
      "40% Ann Lee, A1 | 31% Bo, A2 | Wheat | 9 | Not checked | Not checked",
      "20% Ann Lee, B2 | 20% Bo, C2 | Oats | 0 | Not checked | Not checked",
    ]
  })
}

test "a field's panel says how each neighbor across a fence compares" {
  play(() => {
    tab = open_map()
    tab.click(square("A1"))
    expect tab.texts(css(".neighbors small"))
      == ["10 points higher", "Toward B1: slope 40, left over -30", "9 points lower", "Not checked"]
    expect tab.texts(css(".neighbors .loss-chip")) == ["50%", "31%"]
    tab.click(square("C1"))
    expect tab.is_visible("No other adjuster has the same crop across a fence from it.")
  })
}

test "the map can be shaded by adjuster" {
  play(() => {
    tab = open_map()
    tab.click("Shade by adjuster")
    expect tab.texts(css(".square.territory-0 small")) == ["AL", "AL", "AL"]
    expect tab.texts(css(".square.territory-1 b")) == ["50", "90", "31", "20"]
    expect tab.texts(css(".key"))[..2] == ["Ann Lee", "Bo"]
  })
}

// ## Slopes

test "an even fade leaves nothing over" {
  play(() => {
    crew = Trio()
    expect slopes_shown(crew.sue, crew.strips(even_fade))
      == ["30% Bo, C1: 10, 10, 0", "30% Bo, C2: 10, 10, 0", "30% Bo, C3: 10, 10, 0"]
  })
}

test "a slope follows voids, and takes nothing from a second look or another's field" {
  play(() => {
    (crew, (cy, cy_id)) = (Trio(), invited("Cy"))
    storm = crew.strips(steep_steps)
    send_to(crew.sue, cy_id, storm, "A2")
    cy.send(Server.second_looks.record(storm, at("A2"), wheat(90)))
    expect slopes_shown(crew.sue, storm)
      == ["45% Bo, C1: 25, 10, 15", "50% Bo, C2: 25, 7.5, 17.5", "42% Bo, C3: 12, 0, 12"]

    crew.sue.send(void_call(storm, "A2", crew.ann_id))
    for person in [crew.sue, crew.ann] {
      expect slopes_shown(person, storm)[1] == "50% Bo, C2: 25, 10, 15"
    }

    crew.sue.send(void_call(storm, "D2", crew.bo_id))
    expect slopes_shown(crew.sue, storm)[1] == "50% Bo, C2: 25, Not checked, Not checked"
    report_as_final(cy, storm, "A2 wheat 20")
    expect slopes_shown(crew.sue, storm)[1] == "50% Bo, C2: 25, Not checked, Not checked"
  })
}

test "each fence is crossed toward its higher side, and another crop gives no rise" {
  play(() => {
    crew = Trio()
    storm = crew.strips(["100 0 100 0", "canola:5 20 30 33", "40 50 45 55"])
    expect slopes_shown(crew.sue, storm)
      == ["100% Bo, C1: 100, -100, 200", "30% Bo, C2: 10, 3, 7", "50% Ann, B3: 5, -10, 15"]
    tab = crew.bo.open_tab("/storms/{storm}?square={each("B3", "C3")}")
    expect tab.texts(css(".neighbors .slope")) == ["Toward B3: slope -10, left over 15"]
  })
}

test "a tie is crossed toward the side that the table lists as higher" {
  play(() => {
    crew = Trio()
    storm = crew.strips(["60 50 50 40", "50 50 50 51"])
    expect slopes_shown(crew.sue, storm) == ["50% Ann, B1: 0, 10, -10", "50% Ann, B2: 0, -0.5, 0.5"]
  })
}

test "each table of steps says what slope and left over mean" {
  play(() => {
    crew = Trio()
    screens = crew.screens(crew.strips(List.filled(12, Text("20 20 30 30"))))
    for tab in [crew.ann.open_tab(screens[0]), crew.sue.open_tab(screens[each(0, 2)])] {
      [sentence] = tab.texts(css(".slope-explained")) else never
      expect sentence.starts_with("Slope is how much")
        and sentence.contains("Left over is the step")
      expect tab.count(css(".step-table")) == 1
    }
  })
}

test "the table sorts left overs as numbers" {
  play(() => {
    crew = Trio()
    storm = crew.strips(["0 0 100 100", "0 0 9 9", "0 20 25 45", "0 0 20 21"])
    tab = crew.sue.open_tab("/storms/{storm}")
    tab.click(css("th button", text: "Left over"))
    expect tab.texts(css(".step-table td")).chunks(6).map(row => copy row[5])
      == ["-15", "9", "19.5", "100"]
  })
}

test "fences between north and south are crossed toward their higher sides too" {
  play(() => {
    (storm, crew) = (open_storm(), Trio())
    report_as_final(
      crew.ann,
      storm,
      "A1 wheat 50, B1 wheat 50, C1 wheat 50, " + "A2 wheat 60, B2 wheat 55, C2 wheat 60",
    )
    report_as_final(
      crew.bo,
      storm,
      "A3 wheat 60, B3 wheat 40, C3 wheat 75, A4 wheat 65, B4 wheat 40",
    )
    expect crew.sue.open_tab("/storms/{storm}").texts(css(".pair .badge")) == ["Mixed"]
    expect slopes_shown(crew.sue, storm)
      == ["55% Ann, B2: 15, -2.5, 17.5", "75% Bo, C3: 15, 10, 5", "60% Ann, A2: 0, -7.5, 7.5"]
  })
}

test "the table of steps is searched by a side's square, and leads to it" {
  play(() => {
    tab = open_map()
    tab.type("Search", "a2")
    test_tabs.wait(1s)
    expect tab.texts(css(".step-table td"))[..2] == ["40% Ann Lee, A1", "31% Bo, A2"]
    expect tab.count(css(".step-table td")) == 6
    label = each("A1", "A2")
    tab.click(label)
    expect tab.is_visible("Field {label}") and tab.is_focused(square(label))
  })
}
