import test_tabs { css }
import server/scenarios
import ../share/grid { Square }
import ./helpers/accounts { invited, signed_in }
import ./helpers/pages { marked, marks }
import ./helpers/requests { making_final, open_storm, report_as_final, report_fields, void_call }
import ./helpers/scenes { Trio, even_fade, report_strips, steep_steps }
import ./main { play }
import ./maps
import ./people
import ./storms

with scenarios, test_tabs

// Bo is 10 and 25 points above Ann in the first storm, and 6 above in the second, a year earlier.
// Cy is 4 above Bo, 10 below and level, in the first.
fn report_two_storms() {
  (first, second) = (open_storm("Rosetown"), open_storm("Biggar", "2025-08-01"))
  ((ann, _), (bo, _), (cy, _)) = (invited("Ann"), invited("Bo"), invited("Cy"))
  report_as_final(ann, first, "A1 wheat 40, A2 wheat 35, A3 oats 5")
  report_as_final(bo, first, "B1 wheat 50, B2 wheat 60, B3 wheat 70")
  report_as_final(cy, first, "C1 wheat 54, C2 wheat 50, C3 wheat 70")
  report_as_final(bo, second, "A1 flax 16")
  report_as_final(ann, second, "A2 flax 10")
}

test "fences from several storms add up to a pattern, unless the season leaves one out" {
  play(() => {
    report_two_storms()
    tab = signed_in("admin").open_tab("/")
    tab.click("Pairs")
    expect tab.texts(css(".pair h3")) == ["Bo reads higher than Ann", "Bo and Cy"]
    expect tab.texts(css(".pair .badge")) == ["Pattern", "Slope not checked", "Mixed"]
    expect tab.texts(css(".pair p")) == [
      "Bo is higher at 3 of 3 fences in 2 storms, and 13.7 points higher on average.",
      "0 fences checked against the slope.",
      "Bo: no second looks count.",
      "Ann: no second looks count.",
      "Second looks don't settle it yet.",
      "Bo is higher at 1 of 3 fences, and 2.0 points higher on average.",
    ]

    expect tab.texts(css("option")) == ["All seasons", "2026 season", "2025 season"]
    tab.type("Season", "2026")
    expect tab.texts(css(".pair h3")) == ["Bo and Cy", "Bo and Ann"]
    expect tab.texts(css(".pair .badge")) == ["Mixed", "Too few fences"]
    expect tab.is_visible("No pair differs consistently in one direction.")
    tab.click("Bo and Ann")
    expect tab.texts(css(".stats dd")) == ["2", "0", "0", "17.5"]
  })
}

test "a pair's screen counts, charts and lists their fences, and leads to each field" {
  play(() => {
    report_two_storms()
    tab = signed_in("admin").open_tab("/pairs")
    tab.click("Bo and Cy")
    expect tab.texts(css(".stats dt"))[..3] == ["Bo higher", "Tied", "Cy higher"]
    expect tab.texts(css(".stats dd")) == ["1", "1", "1", "2.0"]
    expect tab.count(css("rect.up[y='-10'][height='10']")) == 1
    expect tab.count(css("rect.down[y='0'][height='4']")) == 1
      and tab.count(css(".gap-chart rect")) == 3

    tab.click("Pairs")
    tab.click("Bo reads higher than Ann")
    expect tab.texts(css(".step-table td")).chunks(7).map(row => row.join(" | ")) == [
      "60% Bo, B2 | 35% Ann, A2 | Rosetown | Wheat | 25 | Not checked | Not checked",
      "50% Bo, B1 | 40% Ann, A1 | Rosetown | Wheat | 10 | Not checked | Not checked",
      "16% Bo, A1 | 10% Ann, A2 | Biggar | Flax | 6 | Not checked | Not checked",
    ]
    tab.click(test_tabs.in_row("Biggar", "A2"))
    expect tab.title() == "Biggar" and tab.is_visible("Field A2")
  })
}

test "drafts don't count, and a pattern around one field comes with a caution" {
  play(() => {
    (storm, (ann, _), (bo, _)) = (open_storm(), invited("Ann"), invited("Bo"))
    report_as_final(ann, storm, "A2 wheat 10, B1 wheat 10, C2 wheat 10")
    report_fields(bo, storm, "B2 wheat 80")
    tab = signed_in("admin").open_tab("/pairs")
    expect tab.has_text(css("main"), "Pairs appear when two adjusters have final estimates")
    bo.send(making_final(bo, storm))
    expect test_tabs.becomes_true(5s, () => tab.has_text(css("main"), "touch one field"))
    tab.click("Bo reads higher than Ann")
    expect tab.is_visible("Their fences") and tab.has_text(css("main"), "touch one field")
  })
}

test "wherever a pattern is named, it has the caution just if it rests on one field" {
  play(() => {
    (storm, (ann, ann_id), (bo, bo_id)) = (open_storm(), invited("Ann"), invited("Bo"))
    rests_on_one = each(true, false)
    report_as_final(ann, storm, "A2 wheat 10, B1 wheat 10, C2 wheat 10")
    report_as_final(
      bo,
      storm,
      if rests_on_one { "B2 wheat 80" } else { "B2 wheat 80, C1 wheat 80" },
    )
    tab = signed_in("admin")
      .open_tab(each(Text("/pairs"), "/pairs/{ann_id}/{bo_id}", "/storms/{storm}"))
    expect tab.has_text(css("main"), "Bo reads higher than Ann")
    expect tab.has_text(css("main"), "touch one field") == rests_on_one
  })
}

test "an adjuster isn't shown pairs, even after finishing" {
  play(() => {
    report_two_storms()
    ann = signed_in("Ann")
    expect not ann.open_tab("/").is_visible("Pairs")
    storm = copy ann.send(Server.storms.list(none)).storms[0].id
    expect ann.send(Server.maps.of_storm(storm)).review is none
    expect ann.send(Server.pairs.across_storms(none)) fails e and e.kind is :forbidden
  })
}

test "a storm's screen counts only its own fences, and can spotlight one pair's" {
  play(() => {
    report_two_storms()
    tab = signed_in("admin").open_tab("/")
    tab.click("Rosetown")
    expect tab.texts(css("aside .pair h3")) == ["Bo and Cy", "Bo and Ann"]
    expect tab.has_text(css("aside"), "Bo is higher at 2 of 2 fences, and 17.5 points higher")
    tab.click("Spotlight Bo and Ann")
    expect tab.texts(css(".step")) == ["10", "25"]
    expect tab.texts(css(".plot:not(.faded) b")) == ["40", "50", "35", "60"]
    tab.click("Spotlight Bo and Ann")
    expect tab.count(css(".step")) == 5 and tab.count(css(".faded")) == 0
  })
}

test "a pair's chart runs from the largest gap down, and its counts aren't mixed up" {
  play(() => {
    storm = open_storm()
    report_as_final(
      invited("Ann").0,
      storm,
      "A1 rye 50, B1 rye 50, C1 rye 50, D1 rye 50, E1 rye 50",
    )
    report_as_final(
      invited("Bo").0,
      storm,
      "A2 rye 43, B2 rye 55, C2 rye 100, D2 rye 48, E2 rye 59",
    )
    tab = signed_in("admin").open_tab("/pairs")
    tab.click("Bo and Ann")
    expect tab.texts(css(".stats dd")) == ["3", "0", "2", "11.0"]
    heights = [1, 2, 3, 4, 5].map(
      n => tab.attribute(css(".gap-chart rect:nth-of-type({n})"), "height") else ""
    )
    expect heights == ["40", "9", "5", "2", "7"]
  })
}

// ## Marks

test "an even fade may be the storm, whichever way the map is turned" {
  play(() => {
    (crew, is_turned, is_mirrored) = (Trio(), each(false, true), each(false, true))
    storm = open_storm()
    for (adjuster, places) in [(copy crew.ann, [1, 2]), (copy crew.bo, [3, 4])] {
      fields = places.flat_map(place => [1, 2, 3].map(line => {
        along = if is_mirrored { 5 - place } else { place }
        (row, column) = if is_turned { (along, line) } else { (line, along) }
        "{Square { row, column }} wheat {place * 10}"
      }))

      report_as_final(adjuster, storm, fields.join(", "))
    }

    steps = crew.sue.send(Server.maps.of_storm(storm)).steps
    expect steps.size == 3
      and steps.all(it => it.points == 10 and it.slope == 10 and it.left_over == 0)
    for address in crew.screens(storm) {
      tab = crew.sue.open_tab(address)
      expect tab.is_visible("Bo reads higher than Ann") and tab.count(css(".marks-explained")) == 1
      expect marks(tab) == marked("May be the storm", 3, "0.0")
    }
  })
}

test "a mark follows voids, and the pattern stays as it was" {
  play(() => {
    crew = Trio()
    storm = crew.strips(steep_steps)
    tab = crew.sue.open_tab(crew.screens(storm)[each(0..3)])
    expect marks(tab) == marked("Beyond the slope", 3, "14.8")
    for turn, expected in [
      marked("Beyond the slope", 3, "14.0"),
      marked("Slope not checked", 2, "13.5"),
      marked("Slope not checked", 2, "13.5"),
    ] {
      match turn {
        0 => crew.sue.send(void_call(storm, "A2", crew.ann_id))
        1 => crew.sue.send(void_call(storm, "D2", crew.bo_id))
        else => report_as_final(invited("Cy").0, storm, "A2 wheat 20")
      }

      test_tabs.wait(5s)
      expect marks(tab) == expected and tab.is_visible("Bo reads higher than Ann")
      expect crew.sue.send(Server.pairs.across_storms(none)).pairs[0].gaps == [25, 25, 12]
    }
  })
}

test "a pair that isn't a pattern has no mark, however much is left over" {
  play(() => {
    crew = Trio()
    mixed: List<Text> = ["100 0 100 0", "canola:5 20 30 33", "40 50 45 55"]
    storm = crew.strips(each(mixed, List.filled(3, Text("60 50 50 40"))))
    for address in crew.screens(storm) {
      tab = crew.sue.open_tab(address)
      expect tab.is_visible("Mixed") and marks(tab).is_empty()
    }
  })
}

test "a fence that goes against a pattern is crossed toward its higher adjuster too" {
  play(() => {
    crew = Trio()
    (last_row, expected) = each(
      ("10 30 35 55", marked("Beyond the slope", 5, "5.0")),
      ("10 30 34 54", marked("May be the storm", 5, "4.8")),
      ("50 50 40 40", marked("Beyond the slope", 5, "6.0")),
    )

    storm = crew.strips(List.filled(4, Text("20 20 30 30")) + [Text(last_row)])
    expect marks(crew.sue.open_tab("/storms/{storm}")) == expected
  })
}

test "patterns are listed by their marks, and only then by their width" {
  play(() => {
    crew = Trio()
    (first, second) = (crew.strips(List.filled(3, Text("10 40 70 100"))), open_storm("Biggar"))
    ((cy, _), (di, _)) = (invited("Cy"), invited("Di"))
    report_strips(cy, di, first, List.filled(3, Text("20 20 30 30")), first_row: 5)
    report_as_final(crew.ann, second, "A1 rye 0, A2 rye 0, A3 rye 0")
    report_as_final(cy, second, "B1 rye 20, B2 rye 20, B3 rye 20")
    report_as_final(crew.bo, second, "C1 rye 45, C2 rye 45, C3 rye 45")
    expect crew.sue.open_tab("/storms/{first}").texts(css(".pair h3"))
      == ["Di reads higher than Cy", "Bo reads higher than Ann"]
    tab = crew.sue.open_tab("/pairs")
    expect tab.texts(css(".pair h3")) == [
      "Di reads higher than Cy",
      "Bo reads higher than Cy",
      "Cy reads higher than Ann",
      "Bo reads higher than Ann",
    ]
    expect tab.texts(css(".mark"))
      == ["Beyond the slope", "Slope not checked", "Slope not checked", "May be the storm"]
  })
}

test "Pairs marks a pattern over all the storms that the viewer supervises in the season" {
  play(() => {
    (crew, (ed, ed_id)) = (Trio(), invited("Ed"))
    (first, second) = (crew.strips(even_fade), crew.strips(steep_steps, "Biggar"))
    _ = crew.strips(steep_steps, "Kindersley", "2025-08-01")
    report_fields(ed, first, "A4 wheat 10")
    signed_in("admin").send(Server.people.set_role(ed_id, :supervisor))
    expect marks(crew.sue.open_tab("/storms/{first}")) == marked("May be the storm", 3, "0.0")
    expect marks(crew.sue.open_tab("/storms/{second}")) == marked("Beyond the slope", 3, "14.8")
    for address in crew.screens(first)[1..] {
      expect marks(crew.sue.open_tab("{address}?season=2026"))
        == marked("May be the storm", 6, "7.4")
      expect marks(ed.open_tab("{address}?season=2026")) == marked("Beyond the slope", 3, "14.8")
    }
  })
}

test "a pair's chart has a scale, and each bar has its own left over, toward the higher adjuster" {
  play(() => {
    crew = Trio()
    storm = crew.strips([
      "40 50 45 55",
      "20 25 50 60",
      "oats:0 20 40 oats:0",
      "100 0 100 0",
      "0 60 70 100",
    ])
    for address in crew.screens(storm)[1..] {
      tab = crew.sue.open_tab(address)
      expect tab.texts(css(".axis span")) == ["≥40", "20", "0", "-20", "≤-40"]

      // The bars are 100, 25, 20, 10 and -5.
      expect tab.texts(css(".left-overs"))
        == ["Left over, bar by bar: 200, 17.5, not checked, -35, -15"]
      expect tab.attribute(css(".ticks"), "d") == "M0 -40.0h10M10 -17.5h10M30 35.0h10M40 15.0h10"
    }
  })
}

test "twelve left overs are listed, and thirteen are folded away until they're asked for" {
  set_time_limit(2m)
  play(() => {
    crew = Trio()
    storm = crew.strips(List.filled(12, Text("20 20 30 30")))
    _ = crew.strips(List.filled(13, Text("20 20 30 30")), "Biggar", "2025-08-01")
    (twelve, thirteen) = ("10" + ", 10".repeat(11), "10" + ", 10".repeat(12))
    address = copy crew.screens(storm)[each(1, 2)]
    tab = crew.sue.open_tab("{address}?season=2026")
    expect tab.is_visible("Left over, bar by bar: {twelve}") and tab.count(css("summary")) == 0

    tab.visit("{address}?season=2025")
    expect tab.is_visible("Left over, bar by bar") and not tab.screen().contains("10, 10")
    tab.click("Left over, bar by bar")
    expect tab.is_visible(thirteen) and tab.address() == "{address}?season=2025"
  })
}
