// A dialog that has a form asks before it's closed by mistake.
import test_tabs { BrowserTab, css }
import server/scenarios
import ./helpers/accounts { id_of, invited, signed_in }
import ./helpers/requests { open_storm, report_as_final, send_to }
import ./main { play }

with scenarios, test_tabs

fn tap_outside(tab: BrowserTab) {
  tab.point_at(css("dialog"), -20.0, -20.0)
  tab.pointer_down()
  tab.pointer_up()
}

test "a stray tap beside the form doesn't throw away what an inspector found" {
  play(() => {
    (storm, (bo, bo_id)) = (open_storm(), invited("Bo"))
    report_as_final(invited("Ann").0, storm, "A1 wheat 80")
    send_to(signed_in("admin"), bo_id, storm, "A1")
    tab = bo.open_tab("/second-looks")
    tab.click("Record A1, Rosetown")
    tab.type("Loss (%)", "55")
    tap_outside(tab)
    expect tab.is_visible("Discard what you've entered?")
    tab.click("Keep editing")

    // A browser may close a dialog by itself at a second Escape, which mustn't lose the entry.
    for _ in 0..5 { tab.press("escape") }
    tab.click("Keep editing")
    tab.click("Record")
    expect tab.is_visible("You found 55% lost, in wheat.")
  })
}

test "every dialog with a form asks before it's dismissed, just when something has been entered" {
  play(() => {
    (storm, admin) = (open_storm(), signed_in("admin"))
    report_as_final(invited("Ann").0, storm, "A1 wheat 80")
    send_to(admin, id_of(admin, "admin"), storm, "A1")
    (address, opener, field) = each(
      (Text("/"), "New storm", "Name"),
      ("/storms/{storm}", "Edit storm", "Name"),
      ("/storms/{storm}?square=A1", "Void this estimate", "Reason"),
      (Text("/second-looks"), "Record A1, Rosetown", "Loss (%)"),
    )

    (tab, is_by_key) = (admin.open_tab(address), each(true, false))
    for answer in ["", "Keep editing", "Discard"] {
      if not tab.is_visible(field) { tab.click(opener) }
      if answer != "" { tab.type(field, "55") }
      if is_by_key { tab.press("escape") } else { tap_outside(tab) }
      expect tab.is_visible("Discard what you've entered?") == (answer != "")
      if answer != "" { tab.click(answer) }
      if answer == "Keep editing" {
        expect tab.value(field) == "55"
      } else {
        expect not tab.is_visible(field)
      }
    }
  })
}
