// Follows README.md's example, so that it stays true.
import test_tabs { css, open_tab }
import server/scenarios { checkpoint }
import ./helpers/accounts { email_of, mailed_code }
import ./helpers/pages { panel_has, report_by_form, sign_in_by_form, square }
import ./main { play }

test "one browser gets from an empty server to a first pattern" with scenarios, test_tabs {
  play(() => {
    (tab, since) = (open_tab("/"), checkpoint())
    sign_in_by_form(tab, "admin", "a-password")
    tab.click("New storm")
    tab.type("Name", "Rosetown")
    for target in ["Open storm", "People"] { tab.click(target) }
    for name in ["Ann", "Bo"] {
      tab.type("Their name", name)
      tab.type("Their email", email_of(name))
      tab.click("Invite")
    }

    for (name, column, loss) in [("Ann", "A", "40"), ("Bo", "B", "55")] {
      tab.visit("/reset#{mailed_code(name, since)}")
      tab.type("Password", "their-password")
      for button in ["Set password", "Sign in with it"] { tab.click(button) }
      sign_in_by_form(tab, name, "their-password")
      tab.click("Rosetown")
      for row in 1..=3 { report_by_form(tab, "{column}{row}", loss) }
      expect tab.texts(css(".square b")) == [loss, loss, loss]
      for button in ["Make my estimates final", "Make final"] { tab.click(button) }
    }

    tab.click("Sign out")
    sign_in_by_form(tab, "admin", "a-password")
    tab.click("Rosetown")
    expect tab.texts(css(".step")) == ["15", "15", "15"]
    expect panel_has(tab, "Bo reads higher than Ann") and panel_has(tab, "Slope not checked")
    tab.click(square("B1"))
    expect tab.is_visible("Pick for a second look")
  })
}
