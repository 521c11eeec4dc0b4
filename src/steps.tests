import test_tabs { BrowserTab, css }
import server/scenarios
import ./account { signed_in }
import ./main { play }
import ./maps { square }
import ./people { invited }
import ./reports { report_as_final, report_fields }
import ./storms { open_storm }

with scenarios, test_tabs

// Opens this map for a supervisor. Bo's fields are in brackets, and Cy's is a draft.
//
//         A          B          C          D
//   1  wheat 40  [wheat 50]  [wheat 90]  Cy: wheat 5
//   2  [wheat 31]  oats 20   [oats 20]
//   3  flax 70
fn open_map() -> BrowserTab {
  storm = open_storm()
  report_as_final(invited("Ann Lee").0, storm, "A1 wheat 40, B2 oats 20, A3 flax 70")
  report_as_final(invited("Bo").0, storm, "B1 wheat 50, C1 wheat 90, A2 wheat 31, C2 oats 20")
  report_fields(invited("Cy").0, storm, "D1 wheat 5")
  signed_in("admin").open_tab("/storms/{storm}")
}

test "each step is drawn on its own fence, and boldly from ten points" {
  play(() => {
    tab = open_map()
    expect tab.count(css(".step")) == 3
    expect tab.texts(css("#square-A1 ~ .step.east")) == ["10"]
    expect tab.texts(css("#square-A1 ~ .step.south")) == ["9"]
    expect tab.texts(css("#square-B2 ~ .step.east")) == ["0"]
    expect tab.texts(css(".step.large")) == ["10"]
  })
}

test "the table has the largest step first, and says who was higher" {
  play(() => {
    expect open_map().texts(css(".step-table td")).chunks(4).map(row => row.join(" | ")) == [
      "50% Bo, B1 | 40% Ann Lee, A1 | Wheat | 10",
      "40% Ann Lee, A1 | 31% Bo, A2 | Wheat | 9",
      "20% Ann Lee, B2 | 20% Bo, C2 | Oats | 0",
    ]
  })
}

test "a field's panel says how each neighbor across a fence compares" {
  play(() => {
    tab = open_map()
    tab.click(square("A1"))
    expect tab.texts(css(".neighbors small")) == ["10 points higher", "9 points lower"]
    expect tab.texts(css(".neighbors .loss-chip")) == ["50%", "31%"]
    tab.click(square("C1"))
    expect tab.is_visible("No other adjuster has the same crop across a fence from it.")
  })
}

test "the map can be shaded by adjuster" {
  play(() => {
    tab = open_map()
    tab.click("Shade by adjuster")
    expect tab.texts(css(".square.territory-0 small")) == ["AL", "AL", "AL"]
    expect tab.texts(css(".square.territory-1 b")) == ["50", "90", "31", "20"]
    expect tab.texts(css(".key"))[..2] == ["Ann Lee", "Bo"]
  })
}
