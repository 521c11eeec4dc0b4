// A supervisor's ways of drawing the map last only as long as their buttons.
import random
import sim
import test_tabs { BrowserTab, css }
import server/scenarios { TestClient }
import ./helpers/accounts { invited, signed_in }
import ./helpers/pages { square, void_by_form }
import ./helpers/requests { open_storm, report_as_final, void_call }
import ./main { play }
import ./maps
import ./people

with scenarios, test_tabs

// Ann shares two fences with Bo, and one with Cy.
fn two_pairs() -> Text {
  storm = open_storm()
  report_as_final(invited("Ann").0, storm, "A1 wheat 7, A2 wheat 20, A4 wheat 30")
  report_as_final(invited("Bo").0, storm, "B1 wheat 70, B2 wheat 25")
  report_as_final(invited("Cy").0, storm, "B4 wheat 40, C4 wheat 40")
  storm
}

// Leaves the list of pairs showing again.
fn void_and_close(tab: BrowserTab, label: Str) {
  tab.click(square(label))
  void_by_form(tab, "Wrong square")
  tab.click("Close")
}

const lit_button = ".pair [aria-pressed=true]"

test "a spotlight stays while its pair has a fence, and goes off with the last" {
  play(() => {
    address = "/storms/{two_pairs()}"
    tab = invited("Sue", :supervisor).0.open_tab(address)
    tab.click("Spotlight Bo and Ann")
    void_and_close(tab, "A1")
    expect tab.count(css(lit_button)) == 1 and tab.texts(css(".step")) == ["5"]

    void_and_close(each(copy tab, invited("Di", :supervisor).0.open_tab(address)), "A2")
    test_tabs.wait(2s)
    expect tab.count(css(".faded")) == 0 and tab.count(css(lit_button)) == 0
    expect tab.texts(css(".step")) == ["10"]
  })
}

fn drawing(tab: BrowserTab) -> List<List<Text>> {
  [".plot:not(.faded) .square", ".step", ".legend"].map(it => tab.texts(css(it)))
}

// Whether the map is drawn as on a new page, once the buttons that are on here are pressed there.
fn has_no_leftover(tab: BrowserTab, viewer: TestClient) -> Bool {
  fresh = viewer.open_tab(tab.address())
  for button in [lit_button, ".segmented [aria-pressed=true]"] {
    if tab.count(css(button)) == 1 { fresh.click(tab.name_of(css(button))) }
  }

  is_same = drawing(tab) == drawing(fresh)
  fresh.close()
  is_same
}

test "whatever is voided, and whoever is demoted, the map is drawn as its buttons say" (
  seed: sim.Seed,
) {
  set_time_limit(2m)
  play(() => {
    var rng = random.new(seed)
    is_reported = rng.chance(0.8)
    storm = if is_reported { two_pairs() } else { open_storm() }
    (admin, (sue, sue_id)) = (signed_in("admin"), invited("Sue", :supervisor))
    tab = sue.open_tab("/storms/{storm}")
    tab.click("Shade by adjuster")
    if is_reported {
      tab.click("Spotlight {rng.choice(["Bo", "Cy"]) else never} and Ann")
    }

    var fields = admin.send(Server.maps.of_storm(storm)).fields
    rng.shuffle(edit fields)
    fields.truncate(rng.below(4))
    for field in fields {
      admin.send(void_call(storm, "{field.square}", field.adjuster_id))
      test_tabs.wait(2s)
      expect has_no_leftover(tab, sue)
    }

    admin.send(Server.people.set_role(sue_id, :adjuster))
    test_tabs.wait(2s)
    expect has_no_leftover(tab, sue)
  })
}
