// A supervisor's ways of drawing the map last only as long as their buttons.
import test_tabs { BrowserTab, css }
import server/scenarios { TestClient }
import ./main { play }
import ./maps { square }
import ./people { invited }
import ./reports { report_as_final }
import ./storms { open_storm }

with scenarios, test_tabs

// Ann shares two fences with Bo, and one with Cy.
fn two_pairs() -> Text {
  storm = open_storm()
  report_as_final(invited("Ann").0, storm, "A1 wheat 7, A2 wheat 20, A4 wheat 30")
  report_as_final(invited("Bo").0, storm, "B1 wheat 70, B2 wheat 25")
  report_as_final(invited("Cy").0, storm, "B4 wheat 40, C4 wheat 40")
  storm
}

fn void_by_form(tab: BrowserTab, label: Str) {
  for target in [square(label), "Void this estimate"] { tab.click(target) }
  tab.type("Reason", "Wrong square")
  for button in ["Void estimate", "Close"] { tab.click(button) }
}

const lit_button = ".pair [aria-pressed=true]"

test "a spotlight stays while its pair has a fence, and goes off with the last" {
  play(() => {
    address = "/storms/{two_pairs()}"
    tab = invited("Sue", :supervisor).0.open_tab(address)
    tab.click("Spotlight Bo and Ann")
    void_by_form(tab, "A1")
    expect tab.count(css(lit_button)) == 1 and tab.texts(css(".step")) == ["5"]

    void_by_form(each(copy tab, invited("Di", :supervisor).0.open_tab(address)), "A2")
    test_tabs.wait(2s)
    expect tab.count(css(".faded")) == 0 and tab.count(css(lit_button)) == 0
    expect tab.texts(css(".step")) == ["10"]
  })
}
