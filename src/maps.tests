import test_tabs { css }
import server/scenarios
import ../share/crops
import ./helpers/accounts { invited, signed_in }
import ./helpers/pages { download_heading, downloaded_rows, panel_has, report_by_form, square }
import ./helpers/requests { at, hail, making_final, open_storm, report_as_final, report_fields }
import ./main { play }
import ./reports
import ./storms

with scenarios, test_tabs

test "each field is drawn in its place, in the shade of its loss" {
  play(() => {
    storm = open_storm()
    report_as_final(invited("Ann").0, storm, "A1 wheat 0, B1 oats 49, A2 flax 50, F4 peas 100")
    tab = signed_in("admin").open_tab("/")
    tab.click("Rosetown")
    expect tab.count(css(".square")) == 24
    expect tab.texts(css(".square b")) == ["0", "49", "50", "100"]
    expect tab.texts(css(".square small")) == ["Wheat", "Oats", "Flax", "Peas"]
    for (label, shade) in [("A1", 0), ("B1", 4), ("A2", 5), ("F4", 10)] {
      expect tab.count(css("#square-{label}.shade-{shade}")) == 1
    }

    tab.click("B1: Oats, 49% by Ann")
    expect panel_has(tab, "Field B1") and panel_has(tab, "49%") and panel_has(tab, "by Ann")
    expect tab.address() == "/storms/{storm}?square=B1"
  })
}

test "east is to the right, and south is down" {
  play(() => {
    tab = signed_in("admin").open_tab("/storms/{open_storm()}")
    [corner, east, south] = ["A1", "B1", "A2"].map(it => tab.bounding_box(square(it))) else never
    expect east.x > corner.x and east.y == corner.y
    expect south.y > corner.y and south.x == corner.x
  })
}

test "an adjuster who is still reporting is sent nothing of a neighbor's field" {
  play(() => {
    (storm, (ann, _), (bo, _)) = (open_storm(), invited("Ann Lee"), invited("Bo"))
    report_as_final(ann, storm, "A1 sunflowers 83")
    report_fields(bo, storm, "B1 wheat 50")
    tab = bo.open_tab("/storms/{storm}")
    tab.click("A1: taken")
    expect panel_has(tab, "Another adjuster has this field.")
    expect tab.texts(css(".square b")) == ["50"]
    expect not tab.received_text().contains(each("sunflowers", "Ann Lee", `"loss":83`))
  })
}

test "the arrow keys move over the map, and stop at its edges" {
  play(() => {
    tab = signed_in("admin").open_tab("/storms/{open_storm()}")
    tab.focus(square("A1"))
    for key in ["up", "right", "down", "down", "down", "down"] { tab.press(key) }
    expect tab.is_focused(square("B4"))
    tab.press("enter")
    expect panel_has(tab, "Nobody has reported this field.")
  })
}

// ## Reporting from the map

test "an adjuster reports fields, corrects them, makes them final and sees the neighbor" {
  play(() => {
    storm = open_storm()
    report_as_final(invited("Ann").0, storm, "A1 canola 83")
    tab = invited("Bo").0.open_tab("/storms/{storm}")
    expect tab.is_disabled("Make my estimates final")
    report_by_form(tab, "B1", "40", crop: "canola")
    report_by_form(tab, "C1", "35")
    report_by_form(tab, "D1", "5", crop: "oats")
    expect tab.texts(css(".square small")) == ["Canola", "Canola", "Oats"]

    tab.click("B1")
    tab.type("Loss (%)", "45")
    tab.type(css("aside textarea"), "Pods shattered")
    tab.click("Save changes")
    tab.click(square("D1"))
    tab.click("Remove")
    tab.click("Remove draft")
    expect tab.texts(css(".field-table td"))
      == ["B1", "Canola", "45%", "Pods shattered", "C1", "Canola", "35%", ""]

    tab.click("Make my estimates final")
    expect tab.is_visible("Make 2 estimates final?")
    tab.click("Make final")
    expect tab.texts(css(".square b")) == ["83", "45", "35"]
    tab.click("Fields (3)")
    expect tab.texts(css(".field-table td:nth-child(4)")) == ["Ann", "Bo", "Bo"]
    tab.click(square("B1"))
    expect panel_has(tab, "Pods shattered") and not tab.is_visible("Save changes")
  })
}

test "a loss over 100 is explained, and what was typed stays" {
  play(() => {
    tab = invited("Ann").0.open_tab("/storms/{open_storm()}")
    report_by_form(tab, "A1", "140")
    expect tab.is_visible("Enter a whole percent from 0 to 100.") and tab.value("Loss (%)") == "140"
  })
}

test "a report is saved once, whatever the network does" {
  play(() => {
    tab = invited("Ann").0.open_tab("/storms/{open_storm()}")
    tab.set_network(each(:lost_request(1), :lost_reply(1), :repeat(5s)), only: "reports/add")
    report_by_form(tab, "A1", "40")
    test_tabs.wait(45s)
    expect tab.texts(css(".square b")) == ["40"] and not tab.screen().contains("already")
  })
}

test "an adjuster whose report is overtaken by another's is told so" {
  play(() => {
    (storm, (ann, _), (bo, _)) = (open_storm(), invited("Ann"), invited("Bo"))
    tab = bo.open_tab("/storms/{storm}")
    tab.set_network(:late_request(2s), only: "reports/add")
    report_by_form(tab, "A1", "40")
    report_fields(ann, storm, "A1 wheat 30")
    test_tabs.wait(3s)
    expect tab.screen().contains("Another adjuster has already reported A1.")
    expect tab.texts(css(".square b")).is_empty()
  })
}

test "a draft from another device isn't made final while the question is open" {
  play(() => {
    (storm, (ann, _)) = (open_storm(), invited("Ann"))
    report_fields(ann, storm, "A1 wheat 30")
    tab = ann.open_tab("/storms/{storm}")
    tab.click("Make my estimates final")
    report_fields(ann, storm, "B1 wheat 50")
    test_tabs.wait(3s)
    tab.click("Make final")
    expect tab.screen().contains("changed since")
    expect ann.send(Server.maps.of_storm(storm)).standing is :reporting
  })
}

test "a map that's too wide for a phone scrolls, and fits once it's zoomed out" {
  play(() => {
    admin = signed_in("admin")
    storm = admin.send(Server.storms.open(StormDetails { ..hail(), columns: 26 }))
    tab = admin.open_tab("/storms/{storm}")
    tab.resize(390, 800)
    expect tab.overflows_horizontally(css(".map-frame"))
    tab.click("Zoom out")
    expect not tab.overflows_horizontally(css(".map-frame"))
  })
}

test "the table of fields is sorted and searched by the squares' names" {
  play(() => {
    storm = signed_in("admin").send(Server.storms.open(StormDetails { ..hail(), rows: 12 }))
    ann = invited("Ann").0
    report_fields(ann, storm, "B1 wheat 5, A10 wheat 5, A2 wheat 5, B12 wheat 5")
    (tab, names) = (ann.open_tab("/storms/{storm}"), css(".field-table td:first-child"))
    expect tab.texts(names) == ["B1", "A2", "A10", "B12"]
    tab.click(css("th button", text: "Field"))
    expect tab.texts(names) == ["A2", "A10", "B1", "B12"]
    tab.type("Search", "b1")
    test_tabs.wait(1s)
    expect tab.texts(names) == ["B1", "B12"]
  })
}

test "a download has the rows that match the search, and no note runs as a formula" {
  play(() => {
    (storm, (ann, _)) = (open_storm(), invited("Ann"))
    report_fields(ann, storm, "A1 wheat 30, B1 oats 5")
    noted = reports.Report { crop: :wheat, loss: 75, note: "=1+1" }
    ann.send(Server.reports.add(storm, at("C1"), noted))
    tab = ann.open_tab("/storms/{storm}")
    tab.type("Search", "wheat")
    test_tabs.wait(1s)
    expect downloaded_rows(tab)
      == [download_heading, ["A1", "Wheat", "30", "Ann", ""], ["C1", "Wheat", "75", "Ann", "'=1+1"]]

    [file] = tab.downloads() else never
    expect file.name == "Rosetown 2026-07-14.csv"
    expect file.body.starts_with("\u{feff}")  // `text` leaves that mark out.
  })
}

test "an adjuster's and a supervisor's downloads name the fields in column E as the map does" {
  play(() => {
    (admin, (ann, _)) = (signed_in("admin"), invited("Ann"))
    storm = admin.send(Server.storms.open(StormDetails { ..hail(), rows: 40 }))
    report_fields(ann, storm, "D1 wheat 30, E1 wheat 35, E40 wheat 5")
    noted = reports.Report { crop: :wheat, loss: 40, note: "=1+1" }
    ann.send(Server.reports.add(storm, at("F1"), noted))
    own = downloaded_rows(ann.open_tab("/storms/{storm}"))
    expect own[1..].map(row => "{row[0]} {row[4]}") == ["D1 ", "E1 ", "F1 '=1+1", "E40 "]

    ann.send(making_final(ann, storm))
    office = admin.open_tab("/storms/{storm}")
    office.click("Fields (4)")
    expect downloaded_rows(office) == own
  })
}

test "a download of the largest map has every field as it was entered, and no formula" {
  set_time_limit(5m)
  play(() => {
    (admin, (ann, _)) = (signed_in("admin"), invited("=Ann"))
    storm = admin.send(Server.storms.open(StormDetails { ..hail(), columns: 26, rows: 40 }))
    var expected = List<List<Text>>()
    for row in 1..=40 {
      for letter in "ABCDEFGHIJKLMNOPQRSTUVWXYZ".chars {
        (label, count) = ("{letter}{row}", expected.size)
        (crop, loss) = (crops.Crop.all[count % crops.Crop.all.size], count % 101)
        note = "{["=", "+", "-", "@"][count % 4]}SUM({label})"
        ann.send(Server.reports.add(storm, at(label), reports.Report { crop, loss, note }))
        expected.push([label, Text(crop.label), "{loss}", "'=Ann", "'{note}"])
      }
    }

    expect downloaded_rows(ann.open_tab("/storms/{storm}")) == [download_heading] + expected
  })
}
