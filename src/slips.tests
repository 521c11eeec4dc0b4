import random
import sim
import test_tabs { BrowserTab, css }
import server/scenarios { TestClient, kill, start }
import ../share/crops { Crop }
import ./helpers/accounts { invited, signed_in }
import ./helpers/pages { download_heading, downloaded_rows, panel_has, report_by_form, square }
import ./helpers/requests {
  fields_shown, hail, making_final, open_storm, report_as_final, report_fields,
}
import ./helpers/scenes { Drafting }
import ./main { play }
import ./maps
import ./people
import ./reports { Report }
import ./storms { StormDetails }

with scenarios, test_tabs

// Writes each slip that this person is sent as in "A1 below B1 70, A2 65".
fn slips_sent(person: TestClient, storm: Str) -> List<Text> {
  person.send(Server.maps.of_storm(storm)).slips.map(slip => {
    neighbors = slip.neighbors.map(it => "{it.square} {it.loss}")
    "{slip.square} {slip.way.name} {neighbors.join(", ")}"
  })
}

test "another's field is never a neighbor, whether it's a draft or final" {
  play(() => {
    (storm, (ann, _), (bo, _)) = (open_storm(), invited("Ann"), invited("Bo"))
    report_fields(bo, storm, "B1 wheat 70, C3 wheat 7")
    if each(false, true) { bo.send(making_final(bo, storm)) }

    // A1 is far from Bo's field alone, and B3 agrees with Bo's alone.
    report_fields(ann, storm, "A1 wheat 7, B3 wheat 7, B4 wheat 70")
    expect slips_sent(ann, storm) == ["B3 below B4 70", "B4 above B3 7"]
    expect slips_sent(bo, storm).is_empty() and slips_sent(signed_in("admin"), storm).is_empty()
  })
}

test "an adjuster who is promoted with drafts is warned until those are final" {
  play(() => {
    (storm, (ann, ann_id)) = (open_storm(), invited("Ann"))
    report_fields(ann, storm, "A1 wheat 0, A2 wheat 100")
    signed_in("admin").send(Server.people.set_role(ann_id, :supervisor))
    expect slips_sent(ann, storm) == ["A1 below A2 100", "A2 above A1 0"]
    ann.send(making_final(ann, storm))
    expect slips_sent(ann, storm).is_empty()
  })
}

test "a slip that's made final counts in its step and its slope as it was saved" {
  play(() => {
    (storm, (ann, _), (bo, _)) = (open_storm(), invited("Ann"), invited("Bo"))
    report_as_final(ann, storm, "A1 wheat 70, B1 wheat 7")
    report_as_final(bo, storm, "C1 wheat 72")
    [step] = ann.send(Server.maps.of_storm(storm)).steps else never
    expect step.points == 65 and step.slope == -63 and step.left_over == 128
  })
}

// ## On the page

// The squares that have a sign, once it's checked that the table and the legend agree.
fn warned(tab: BrowserTab) -> List<Text> {
  rows = tab.texts(css(".field-table td:first-child"))
    .filter_map(cell => { Text(try cell.strip_suffix(" Check this one")) })

  expect tab.count(css(".map .slip-mark")) == rows.size
  for label in rows { expect tab.count(css("#square-{label} ~ .slip-mark")) == 1 }
  expect tab.has_text(css(".legend"), "May be a slip") == not rows.is_empty()
  rows
}

fn warning_at(tab: BrowserTab, label: Str) -> Text? {
  tab.click(square(label))
  tab.texts(css("aside .slip")).first()
}

fn change_loss(tab: BrowserTab, label: Str, loss: Str) {
  tab.click(square(label))
  tab.type("Loss (%)", loss)
  tab.click("Save changes")
}

const seven_for_seventy = "A1 wheat 60, B1 wheat 70, C1 wheat 75, A2 wheat 65, B2 wheat 7, "
  + "C2 wheat 80, A3 wheat 55, B3 wheat 72, C3 wheat 78"

test "a draft is warned of while it's 40 points or more below all four neighbors" {
  play(() => {
    tab = Drafting(seven_for_seventy).tab
    expect warned(tab) == ["B2"] and warning_at(tab, "B1") is none
    expect warning_at(tab, "B2") == "Far below its neighbors: B1 70%, A2 65%, C2 80%, B3 72%."
    change_loss(tab, "B2", "25")
    expect warned(tab) == ["B2"]
    change_loss(tab, "B2", "26")
    expect warned(tab).is_empty() and warning_at(tab, "B2") is none
  })
}

test "a draft by itself has no warning, and two that are far apart both do" {
  play(() => {
    tab = Drafting("A1 wheat 10").tab
    expect warned(tab).is_empty()
    report_by_form(tab, "B1", "50")
    expect warned(tab) == ["A1", "B1"]
    expect warning_at(tab, "A1") == "Far below its neighbors: B1 50%."
    expect warning_at(tab, "B1") == "Far above its neighbors: A1 10%."
    change_loss(tab, "B1", "49")
    expect warned(tab).is_empty()
  })
}

test "a draft between its neighbors has no warning, and warnings follow a save and a removal" {
  play(() => {
    tab = Drafting("A1 wheat 0, B1 wheat 50, C1 wheat 100").tab
    expect warned(tab) == ["A1", "C1"]
    report_by_form(tab, "A2", "20")
    expect warned(tab) == ["C1"]
    tab.click(square("A2"))
    tab.click("Remove")
    tab.click("Remove draft")
    expect warned(tab) == ["A1", "C1"]
  })
}

test "a corner, another crop or another storm doesn't make a neighbor" {
  play(() => {
    Drafting { ann, tab, .. } = Drafting("A1 wheat 5, B2 wheat 90, B1 canola 90")
    report_fields(ann, open_storm("Biggar"), "A2 wheat 90")
    test_tabs.wait(5s)
    expect warned(tab).is_empty()
    tab.click(square("B1"))
    tab.type(css("aside select"), "wheat")
    tab.click("Save changes")
    expect warned(tab) == ["A1"] and warning_at(tab, "A1") == "Far below its neighbors: B1 90%."
  })
}

test "a warning follows a draft from another device, and leaves what's being typed" {
  play(() => {
    Drafting { storm, ann, tab } = Drafting("A1 wheat 7")
    expect warning_at(tab, "A1") is none
    tab.type("Loss (%)", "70")
    report_fields(ann, storm, "A2 wheat 65")
    test_tabs.wait(5s)
    expect tab.texts(css("aside .slip")) == ["Far below its neighbors: A2 65%."]
    expect warned(tab) == ["A1", "A2"] and tab.value("Loss (%)") == "70"
  })
}

test "the download has no warnings" {
  play(() => {
    tab = Drafting("A1 wheat 10, B1 wheat 50").tab
    expect warned(tab) == ["A1", "B1"]
    expect downloaded_rows(tab)
      == [download_heading, ["A1", "Wheat", "10", "Ann", ""], ["B1", "Wheat", "50", "Ann", ""]]
  })
}

// ## The question before making estimates final

const plain_question = "You'll see the neighboring estimates, so you won't be able to add or "
  + "change any field in this storm."

// Asks, declines, and returns what the question had after its usual words.
fn added_to_question(tab: BrowserTab) -> Text {
  tab.click("Make my estimates final")
  [detail] = tab.texts(css("dialog p")) else never
  tab.click("Not yet")
  detail.strip_prefix(plain_question) else never
}

test "with no warnings, the question adds nothing" {
  play(() => {
    tab = Drafting(seven_for_seventy).tab
    change_loss(tab, "B2", "26")
    expect added_to_question(tab) == ""
  })
}

test "the question names a slip, which can still be made final, and then has no warning" {
  play(() => {
    Drafting { storm, ann, tab } = Drafting(seven_for_seventy)
    expect added_to_question(tab) == " Check these first: B2."
    expect ann.send(Server.maps.of_storm(storm)).standing is :reporting and warned(tab) == ["B2"]
    tab.click("Make my estimates final")
    tab.click("Make final")
    sue = invited("Sue", :supervisor).0
    expect fields_shown(sue, storm) == seven_for_seventy
    for shown in [tab, sue.open_tab("/storms/{storm}")] {
      shown.click("Fields (9)")
      expect warned(shown).is_empty() and warning_at(shown, "B2") is none
      expect panel_has(shown, "7%")
    }
  })
}

test "the question names ten slips from the north and west, and counts the rest" {
  set_time_limit(2m)
  play(() => {
    (sue, ann) = (invited("Sue", :supervisor).0, invited("Ann").0)
    storm = sue.send(Server.storms.open(StormDetails { ..hail(), columns: 26, rows: 40 }))
    report_fields(ann, storm, "Z40 wheat 90, Z39 wheat 20, Y40 wheat 30")
    tab = ann.open_tab("/storms/{storm}")
    expect added_to_question(tab) == " Check these first: Z39, Y40, Z40."

    var questions = List<Text>()
    for row in 1..=9 {
      report_fields(ann, storm, "A{row} wheat {if row % 2 == 1 { 0 } else { 80 }}")
      if row < 7 { continue }
      test_tabs.wait(5s)
      questions.push(added_to_question(tab))
    }

    expect questions == [
      " Check these first: A1, A2, A3, A4, A5, A6, A7, Z39, Y40, Z40.",
      " Check these first: A1, A2, A3, A4, A5, A6, A7, A8, Z39, Y40 and 1 more.",
      " Check these first: A1, A2, A3, A4, A5, A6, A7, A8, A9, Z39 and 2 more.",
    ]

    kill()
    start([])
    tab.reload()
    expect added_to_question(tab) == questions[2]
  })
}

test "the question waits for a slip that's still being saved, and then names it" {
  play(() => {
    tab = Drafting("A1 wheat 70").tab
    tab.set_network(:late_request(10s), only: "reports/add")
    report_by_form(tab, "B1", "7")
    tab.click("Make my estimates final")
    expect not tab.is_visible("Make final")
    test_tabs.wait(30s)
    expect added_to_question(tab) == " Check these first: A1, B1."
  })
}

// ## A plain model of rules 21 and 22

data Plot { square: Square, owner: Size, crop: Crop, loss: Loss }

// `plots` are in order.
fn modeled_slips(plots: [Plot], owner: Size) -> List<Text> {
  own = plots.filter(plot => plot.owner == owner)
  own.filter_map(plot => {
    around = own.filter(other => {
      (south, east) = (other.square.row - plot.square.row, other.square.column - plot.square.column)
      south * south + east * east == 1 and other.crop == plot.crop
    })

    losses = around.map(it => it.loss)
    is_above = plot.loss >= (try losses.max()) + 40
    is_below = plot.loss + 40 <= (try losses.min())
    if not is_above and not is_below { return none }
    listed = around.map(it => "{it.square} {it.loss}").join(", ")
    "{plot.square} {if is_above { "above" } else { "below" }} {listed}"
  })
}

// Many of these are 39, 40 or 41 apart.
const likely_losses: List<Loss> = [0, 1, 39, 40, 41, 60, 61, 80, 100]

test "slips agree with the model, on random maps with two adjusters" (seed: sim.Seed) {
  set_time_limit(5m)
  play(() => {
    (storm, crew) = (open_storm(), [invited("Ann").0, invited("Bo").0])
    var rng = random.new(seed), plots = List<Plot>()
    for row in 1..=4 {
      for column in 1..=6 {
        if rng.chance(0.15) { continue }
        plots.push(Plot {
          square: Square { row, column },
          owner: if rng.chance(0.75) { 0 } else { 1 },
          crop: if rng.chance(0.8) { :wheat } else { :oats },
          loss: rng.choice(likely_losses) else never,
        })
      }
    }

    var entered = copy plots
    rng.shuffle(edit entered)
    for Plot { square, owner, crop, loss } in entered {
      crew[owner].send(Server.reports.add(storm, square, Report { crop, loss }))
    }

    for owner, adjuster in crew {
      expect slips_sent(adjuster, storm) == modeled_slips(plots, owner)
    }
  })
}
