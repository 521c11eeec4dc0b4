import test_tabs { BrowserTab, css }
import server/scenarios { TestClient, kill, start }
import ../share/crops { Loss }
import ./helpers/accounts { invited, signed_in }
import ./helpers/pages { marked, marks, slopes_shown }
import ./helpers/requests {
  at, open_storm, report_as_final, report_fields, send_to, void_call, wheat,
}
import ./helpers/scenes { Trio, even_fade, steep_steps }
import ./main { play }
import ./maps
import ./people
import ./reports { Report }
import ./second_looks

with scenarios, test_tabs

// Has Sue send this person for a second look, and has them record it.
fn look(crew: Trio, inspector: (TestClient, Text), storm: Str, label: Str, found: Report) {
  send_to(crew.sue, inspector.1, storm, label)
  inspector.0.send(Server.second_looks.record(storm, at(label), found))
}

// Gives the higher adjuster's figures, the lower's, and what's made of them.
fn said(tab: BrowserTab) -> List<Text> {
  test_tabs.wait(5s)
  tab.texts(css(".readings p"))
}

const unsettled = "Second looks don't settle it yet."
const bo_is_high = "Second looks point to Bo reading high."
const ann_is_low = "Second looks point to Ann reading low."

test "second looks point to either adjuster or both, and follow results and voids" {
  play(() => {
    (crew, di) = (Trio(), invited("Di"))
    storm = crew.strips(List.filled(4, Text("20 20 40 40")))
    tab = crew.sue.open_tab(crew.screens(storm)[each(0..3)])
    expect said(tab) == ["Bo: no second looks count.", "Ann: no second looks count.", unsettled]
    for (label, loss) in [("C1", 30), ("C2", 28), ("B1", 22)] {
      look(crew, di, storm, label, wheat(loss))
    }

    two_for_bo = "Bo: 2 second looks, 11.0 points over on average."
    one_for_ann = "Ann: 1 second look, 2.0 points under on average."
    expect said(tab) == [two_for_bo, one_for_ann, unsettled]

    // None of these counts, and nor does a look that isn't recorded yet.
    look(crew, (crew.ann, crew.ann_id), storm, "C3", wheat(20))
    look(crew, (crew.bo, crew.bo_id), storm, "A1", wheat(40))
    look(crew, di, storm, "C4", Report { crop: :canola, loss: 10 })
    send_to(crew.sue, di.1, storm, "D2")
    expect said(tab) == [two_for_bo, one_for_ann, unsettled]

    look(crew, di, storm, "D1", wheat(35))
    three_for_bo = "Bo: 3 second looks, 9.0 points over on average."
    expect said(tab) == [three_for_bo, one_for_ann, bo_is_high]
    for (label, loss) in [("B2", 26), ("B3", 27)] { look(crew, di, storm, label, wheat(loss)) }
    three_for_ann = "Ann: 3 second looks, 5.0 points under on average."
    expect said(tab) == [three_for_bo, three_for_ann, bo_is_high, ann_is_low]
    crew.sue.send(void_call(storm, "D1", crew.bo_id))
    expect said(tab) == [two_for_bo, three_for_ann, ann_is_low]
    expect marks(tab) == marked("Beyond the slope", 4, "20.0")

    kill()
    start([])
    tab.reload()
    expect said(tab) == [two_for_bo, three_for_ann, ann_is_low]
    expect marks(tab) == marked("Beyond the slope", 4, "20.0")
    for adjuster in [crew.ann, crew.bo] {
      expect slopes_shown(adjuster, storm) == [1, 2, 3, 4].map(row => "40% Bo, C{row}: 20, 0, 20")
      map = adjuster.send(Server.maps.of_storm(storm))
      expect map.review is none and map.voided.all(it => it.look is none)
    }

    unfinished = di.0.send(Server.maps.of_storm(storm))
    expect unfinished.steps.is_empty() and unfinished.review is none
  })
}

test "second looks that go against a pattern, or that agree with the estimates, settle nothing" {
  play(() => {
    (crew, di) = (Trio(), invited("Di"))
    storm = crew.strips(even_fade)
    (for_bo, for_ann, expected): (Loss, Loss, List<Text>) = each(
      (
        40,
        10,
        [
          "Bo: 3 second looks, 10.0 points under on average.",
          "Ann: 3 second looks, 10.0 points over on average.",
        ],
      ),
      (
        30,
        20,
        [
          "Bo: 3 second looks, 0.0 points over or under on average.",
          "Ann: 3 second looks, 0.0 points over or under on average.",
        ],
      ),
    )

    for row in 1..=3 {
      look(crew, di, storm, "C{row}", wheat(for_bo))
      look(crew, di, storm, "B{row}", wheat(for_ann))
    }

    expect said(crew.sue.open_tab("/storms/{storm}")) == expected + [Text(unsettled)]
  })
}

test "Pairs counts the looks in each storm that it covers, even one where the two don't meet" {
  play(() => {
    (crew, di, ed) = (Trio(), invited("Di"), invited("Ed"))
    (first, second) = (crew.strips(even_fade), crew.strips(steep_steps, "Biggar"))
    (apart, last_year) = (open_storm("Outlook"), open_storm("Kindersley", "2025-08-01"))
    for storm in [apart, last_year] { report_as_final(crew.bo, storm, "A1 wheat 50") }
    look(crew, ed, first, "C1", wheat(20))
    look(crew, di, first, "C2", wheat(10))
    look(crew, di, second, "C1", wheat(44))
    look(crew, di, apart, "A1", wheat(48))
    look(crew, di, last_year, "A1", wheat(0))

    // Ed may see what he found in the first storm, but he doesn't supervise it.
    report_fields(ed.0, first, "A4 wheat 10")
    signed_in("admin").send(Server.people.set_role(ed.1, :supervisor))
    for address in crew.screens(first)[1..] {
      expect said(crew.sue.open_tab(address))[0]
        == "Bo: 5 second looks, 16.6 points over on average."
      tab = crew.sue.open_tab("{address}?season=2026")
      expect said(tab)[0] == "Bo: 4 second looks, 8.3 points over on average."
      expect tab.is_visible("May be the storm") and tab.is_visible(bo_is_high)
      expect said(ed.0.open_tab("{address}?season=2026"))[0]
        == "Bo: 2 second looks, 1.5 points over on average."
    }

    expect said(crew.sue.open_tab("/storms/{first}"))[0]
      == "Bo: 2 second looks, 15.0 points over on average."
  })
}

test "a pair that isn't a pattern says nothing of who is off" {
  play(() => {
    (crew, di) = (Trio(), invited("Di"))
    storm = crew.strips(List.filled(3, Text("60 50 50 40")))
    for label in ["B1", "B2", "B3", "C1", "C2", "C3"] { look(crew, di, storm, label, wheat(10)) }
    for address in crew.screens(storm) { expect said(crew.sue.open_tab(address)).is_empty() }
  })
}
