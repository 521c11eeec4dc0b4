// Who is shown what in a square's panel.
import test_tabs { BrowserTab, css }
import server/scenarios
import ./helpers/accounts { email_of, id_of, invited, signed_in }
import ./helpers/pages { panel_has, square }
import ./helpers/requests { open_storm, report_as_final, report_fields, send_to, void_call }
import ./helpers/scenes { Drafting, Trio }
import ./main { play }
import ./people

with scenarios, test_tabs

// Gives the panel's sentences, and then its buttons but for Close.
fn panel_at(tab: BrowserTab, label: Str) -> List<Text> {
  tab.click(square(label))
  tab.texts(css("aside p")).filter(it => not it.is_blank())
    + tab.texts(css("aside button:not([aria-label=Close])"))
}

const unreported = "Nobody has reported this field."
const not_final = "An adjuster has this field, and their estimate isn't final yet."

test "each person's panel at a final estimate, a draft, a voided one and an empty square" {
  play(() => {
    (storm, crew, (cy, cy_id)) = (open_storm(), Trio(), invited("Cy"))
    report_as_final(crew.ann, storm, "A1 wheat 40")
    report_fields(crew.bo, storm, "B1 wheat 50")
    report_as_final(cy, storm, "C1 wheat 60")
    crew.sue.send(void_call(storm, "C1", cy_id))
    [sue, ann, bo, voided] =
      [crew.sue, crew.ann, crew.bo, cy].map(it => it.open_tab("/storms/{storm}")) else never

    facts: List<Text> = [
      "Assessed by Ann",
      "No other adjuster has the same crop across a fence from it.",
    ]
    expect panel_at(sue, "A1") == facts + [Text("Pick for a second look"), "Void this estimate"]
    for tab in [ann, voided] { expect panel_at(tab, "A1") == facts }
    for tab in [sue, ann, voided] { expect tab.texts(css("aside .loss-chip")) == ["40%"] }
    expect panel_at(bo, "A1")
      == ["Another adjuster has this field. You'll see their estimate once you're both final."]

    expect panel_at(bo, "B1") == ["Remove", "Save changes"] and bo.value("Loss (%)") == "50"
    for tab in [sue, ann, voided] { expect panel_at(tab, "B1") == [not_final] }

    for tab in [sue, voided] {
      [free, by, reason] = panel_at(tab, "C1") else never
      expect free == "This square is free for anyone who is still reporting."
      expect by.starts_with("Voided by Sue") and reason == "Reason: Wrong square"
    }

    expect panel_at(ann, "C1") == [unreported] and panel_at(bo, "C1") == ["Save draft"]

    expect panel_at(bo, "D1") == ["Save draft"]
    for tab in [sue, ann, voided] { expect panel_at(tab, "D1") == [unreported] }
  })
}

test "a look whose inspector's invitation was deleted says so, and can go to someone else" {
  play(() => {
    (storm, Trio { sue, ann, bo_id, .. }) = (open_storm(), Trio())
    report_as_final(ann, storm, "A1 wheat 40")
    sue.send(Server.people.invite("Ed", email_of("Ed"), :adjuster))
    send_to(sue, id_of(sue, "Ed"), storm, "A1")
    sue.send(Server.people.withdraw(id_of(sue, "Ed")))
    tab = sue.open_tab("/storms/{storm}?square=A1")
    expect tab.is_visible("Waiting for a deleted account.")
    tab.type(css("aside select"), bo_id)
    tab.click("Send")
    expect tab.is_visible("Waiting for Bo.")
  })
}

test "removing a last draft closes its panel, even if that makes its adjuster a supervisor there" {
  play(() => {
    (Drafting { storm, tab, .. }, admin) = (Drafting("A1 wheat 7"), signed_in("admin"))
    admin.send(Server.people.set_role(id_of(admin, "Ann"), :supervisor))
    for target in [square("A1"), "Remove", "Remove draft"] { tab.click(target) }
    expect tab.address() == "/storms/{storm}" and panel_has(tab, "Pairs in this storm")
  })
}
