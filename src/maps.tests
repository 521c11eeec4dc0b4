import test_tabs { BrowserTab, css }
import server/scenarios
import ./account { signed_in }
import ./main { play }
import ./people { invited }
import ./reports { report_as_final, report_fields }
import ./storms { open_storm }

with scenarios, test_tabs

// The target for one square of the map.
pub fn square(label: Str) -> Text { css("#square-{label}") }

pub fn panel_has(tab: BrowserTab, text: Str) -> Bool { tab.has_text(css("aside"), text) }

test "each field is drawn in its place, in the shade of its loss" {
  play(() => {
    storm = open_storm()
    report_as_final(invited("Ann").0, storm, "A1 wheat 0, B1 oats 49, A2 flax 50, F4 peas 100")
    tab = signed_in("admin").open_tab("/")
    tab.click("Rosetown")
    expect tab.count(css(".square")) == 24
    expect tab.texts(css(".square b")) == ["0", "49", "50", "100"]
    expect tab.texts(css(".square small")) == ["Wheat", "Oats", "Flax", "Peas"]
    for (label, shade) in [("A1", 0), ("B1", 4), ("A2", 5), ("F4", 10)] {
      expect tab.count(css("#square-{label}.shade-{shade}")) == 1
    }

    tab.click("B1: Oats, 49% by Ann")
    expect panel_has(tab, "Field B1") and panel_has(tab, "49%") and panel_has(tab, "by Ann")
    expect tab.address() == "/storms/{storm}?square=B1"
  })
}

test "east is to the right, and south is down" {
  play(() => {
    tab = signed_in("admin").open_tab("/storms/{open_storm()}")
    [corner, east, south] = ["A1", "B1", "A2"].map(it => tab.bounding_box(square(it))) else never
    expect east.x > corner.x and east.y == corner.y
    expect south.y > corner.y and south.x == corner.x
  })
}

test "an adjuster who is still reporting is sent nothing of a neighbor's field" {
  play(() => {
    (storm, (ann, _), (bo, _)) = (open_storm(), invited("Ann Lee"), invited("Bo"))
    report_as_final(ann, storm, "A1 sunflowers 83")
    report_fields(bo, storm, "B1 wheat 50")
    tab = bo.open_tab("/storms/{storm}")
    tab.click("A1: taken")
    expect panel_has(tab, "Another adjuster has this field.")
    expect tab.texts(css(".square b")) == ["50"]
    expect not tab.received_text().contains(each("sunflowers", "Ann Lee", `"loss":83`))
  })
}

test "the arrow keys move over the map, and stop at its edges" {
  play(() => {
    tab = signed_in("admin").open_tab("/storms/{open_storm()}")
    tab.focus(square("A1"))
    for key in ["up", "right", "down", "down", "down", "down"] { tab.press(key) }
    expect tab.is_focused(square("B4"))
    tab.press("enter")
    expect panel_has(tab, "Nobody has reported this field.")
  })
}
