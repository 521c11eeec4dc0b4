// What becomes of an entry in a field's form that hasn't been saved.
import calls { Seen }
import random
import sim
import test_tabs { BrowserTab, css }
import server/scenarios
import ./crew
import ./helpers/accounts { id_of, invited, signed_in }
import ./helpers/pages { panel_has, report_by_form, sign_in_by_form, square }
import ./helpers/requests {
  fields_shown, hail, making_final, open_storm, report_as_final, report_fields, send_to, void_call,
}
import ./helpers/scenes { Drafting }
import ./look_lists
import ./main { play }
import ./maps
import ./people
import ./storms

with scenarios, test_tabs

const crop_field = "aside select"
const note_field = "aside textarea"

// What the open form has, as in "wheat 40 Lodged".
fn in_form(tab: BrowserTab) -> Text {
  "{tab.value(css(crop_field))} {tab.value("Loss (%)")} {tab.value(css(note_field))}".trim()
}

test "a slow save doesn't close the next field's form" {
  play(() => {
    tab = Drafting().tab
    tab.set_network(:late_request(3s), only: "reports/add")
    report_by_form(tab, "A1", "40")
    tab.click(square("B1"))
    tab.type("Loss (%)", "55")
    test_tabs.wait(10s)
    expect tab.texts(css(".square b")) == ["40"]
    expect panel_has(tab, "Field B1") and tab.value("Loss (%)") == "55"
  })
}

// ## Putting an entry back

test "a half-entered field keeps the crop that its form started with" {
  play(() => {
    scene = Drafting()
    var tab = scene.tab
    report_by_form(tab, "A1", "60", crop: "canola")
    tab.click(square("B1"))
    tab.type("Loss (%)", "65")
    tab.type(css(note_field), "Lodged")
    if each(true, false) {
      tab.reload()
    } else {
      tab.close()
      tab = scene.ann.open_tab("/storms/{scene.storm}?square=B1")
    }

    expect in_form(tab) == "canola 65 Lodged"
    tab.click("Save draft")
    expect scene.saved() == ["A1 canola 60", "B1 canola 65 Lodged"]
  })
}

type Part = crop | loss | note

// Changes these parts of the open form.
fn enter(tab: BrowserTab, parts: [Part]) {
  for part in parts {
    match part {
      :crop => tab.type(css(crop_field), "flax")
      :loss => tab.type("Loss (%)", "65")
      :note => tab.type(css(note_field), "Lodged")
    }
  }
}

const changes: List<List<Part>> = [
  [:crop],
  [:loss],
  [:note],
  [:crop, :loss],
  [:loss, :note],
  [:crop, :loss, :note],
]

type Interruption = reload | two_reloads | toast_and_reload | closed_tab | other_tab | back

test "an entry comes back whole after any interruption, and is saved as its form shows it" {
  set_time_limit(5m)
  play(() => {
    scene = Drafting("A2 oats 7")
    var tab = scene.tab
    report_by_form(tab, "A1", "60", crop: each("wheat", "canola"))
    (label, button) = each(("B2", "Save draft"), ("A2", "Save changes"))
    tab.click(square(label))
    enter(tab, each(changes))
    (entered, address) = (in_form(tab), tab.address())
    match each(Interruption.all) {
      :reload => tab.reload()
      :two_reloads => for _ in 0..2 { tab.reload() }
      :toast_and_reload => {
        tab.click("Make my estimates final")
        tab.reload()
      }
      :closed_tab => {
        tab.close()
        tab = scene.ann.open_tab(address)
      }
      :other_tab => {
        report_by_form(scene.ann.open_tab("/storms/{scene.storm}"), "F1", "5", crop: "peas")
        tab.reload()
      }
      :back => {
        tab.click("Storms")
        tab.back()
      }
    }

    expect in_form(tab) == entered
    if tab.value("Loss (%)") == "" { tab.type("Loss (%)", "1") }
    shown = in_form(tab)
    tab.click(button)
    expect scene.saved().has("{label} {shown}")
  })
}

test "an entry isn't put back once it's been closed, or its adjuster has signed out" {
  play(() => {
    Drafting { storm, tab, .. } = Drafting("A2 oats 7")
    (label, untouched) = each(("B2", "wheat"), ("A2", "oats 7"))
    tab.click(square(label))
    enter(tab, [:crop, :loss])
    if each(true, false) { tab.reload() }
    enter(tab, [:note])
    if each(true, false) {
      tab.click("Close")
      expect not tab.screen().contains("Lodged")
    } else {
      tab.click("Sign out")
      sign_in_by_form(tab, "Ann", "a-password")
    }

    tab.visit("/storms/{storm}?square={label}")
    expect in_form(tab) == untouched and not tab.screen().contains("Lodged")
  })
}

test "an entry is put back over a crop that was changed on another device" {
  play(() => {
    scene = Drafting("A1 wheat 7")
    scene.tab.click(square("A1"))
    scene.tab.type("Loss (%)", "70")
    address = scene.tab.address()
    scene.tab.close()
    laptop = scene.ann.open_tab(address, browser: "laptop")
    laptop.type(css(crop_field), "oats")
    laptop.click("Save changes")

    tab = scene.ann.open_tab(address)
    expect in_form(tab) == "oats 70"
    tab.click("Save changes")
    expect scene.saved() == ["A1 oats 70"]
  })
}

test "a closed tab's entry waits for its own storm, and is nothing to another" {
  play(() => {
    (Drafting { storm, ann, tab: closed }, biggar) = (Drafting(), open_storm("Biggar"))
    report_by_form(closed, "A1", "60", crop: "canola")
    closed.click(square("B1"))
    closed.type("Loss (%)", "65")
    closed.close()

    tab = ann.open_tab("/storms/{biggar}?square=B1")
    expect in_form(tab) == "wheat" and notices(tab).is_empty()
    tab.type("Loss (%)", "10")
    tab.click("Save draft")
    make_final(tab)
    tab.visit("/storms/{storm}?square=B1")
    expect in_form(tab) == "canola 65"
  })
}

// ## Notices

fn notices_from_top(tab: BrowserTab) -> List<Text> { tab.texts(css(".unsaved p")) }
fn notices(tab: BrowserTab) -> List<Text> { notices_from_top(tab).sorted() }

// Presses the button, and backs out of the question if that comes up.
fn may_make_final(tab: BrowserTab) -> Bool {
  tab.click("Make my estimates final")
  is_asked = tab.is_visible("Make final")
  if is_asked { tab.click("Not yet") }
  is_asked
}

fn make_final(tab: BrowserTab) {
  for button in ["Make my estimates final", "Make final"] { tab.click(button) }
  expect tab.is_visible("Your estimates are final.")
}

test "a changed crop that's left gets a notice, which holds up making final until it's saved" {
  play(() => {
    scene = Drafting("A1 wheat 7")
    tab = scene.tab
    tab.click(square("A1"))
    tab.type(css(crop_field), "canola")
    tab.click(square("B1"))
    expect notices(tab) == ["Rosetown's A1, canola at 7, wasn't saved."]
    expect not may_make_final(tab)
    expect tab.is_visible("This storm has an unsaved entry. Save it, or dismiss its notice.")

    tab.click(square("A1"))
    tab.type(css(crop_field), "canola")
    tab.type("Loss (%)", "70")
    expect notices(tab) == ["Rosetown's A1, canola at 7, wasn't saved."]
    tab.click("Save changes")
    expect notices(tab).is_empty()
    make_final(tab)
    expect scene.saved() == ["A1 canola 70"]
  })
}

// Types these losses, as in "A1 40, B1 5", and leaves each form for the next, and the last for D1.
fn type_and_leave(tab: BrowserTab, losses: Str) {
  for field in losses.split(',') {
    [label, loss] = field.words().list() else never
    tab.click(square(label))
    tab.type("Loss (%)", loss)
  }

  tab.click(square("D1"))
}

// The notices for these losses of wheat, which are written in the same way.
fn notices_for(losses: Str) -> List<Text> {
  losses.split(',').list().map(field => {
    [label, loss] = field.words().list() else never
    "Rosetown's {label}, wheat at {loss}, wasn't saved."
  })
}

test "the latest notice is on top, and a field that's entered again moves there" {
  play(() => {
    tab = Drafting().tab
    type_and_leave(tab, "B1 61, A1 62, C1 63")
    expect notices_from_top(tab) == notices_for("C1 63, A1 62, B1 61")
    tab.click(square("B1"))
    expect tab.value("Loss (%)") == ""
    type_and_leave(tab, "B1 64")
    expect notices_from_top(tab) == notices_for("B1 64, C1 63, A1 62")
  })
}

test "a closed tab's notice is below this page's, even if it comes up after them" {
  play(() => {
    Drafting { ann, tab: closed, .. } = Drafting()
    closed.click(square("A1"))
    closed.type("Loss (%)", "61")
    closed.close()
    tab = ann.open_tab("/storms/{open_storm("Biggar")}")
    type_and_leave(tab, "B1 62")
    for link in ["Storms", "Rosetown"] { tab.click(link) }
    type_and_leave(tab, "C1 63")
    expect notices_from_top(tab) == [
      "Rosetown's C1, wheat at 63, wasn't saved.",
      "Biggar's B1, wheat at 62, wasn't saved.",
      "Rosetown's A1, wheat at 61, wasn't saved.",
    ]
  })
}

test "closing a square's panel gives up nothing that's entered there later" {
  play(() => {
    tab = Drafting().tab
    tab.click(square("A1"))
    tab.click("Close")
    type_and_leave(tab, "A1 61")
    expect notices(tab) == notices_for("A1 61")
  })
}

test "an untouched or closed form gets no notice, and one that's left for Storms does" {
  play(() => {
    scene = Drafting("A1 wheat 7")
    tab = scene.tab
    for label in ["A1", "B1", "A1"] { tab.click(square(label)) }
    expect notices(tab).is_empty()
    tab.type("Loss (%)", "70")
    tab.click("Close")
    expect notices(tab).is_empty()

    tab.click(square("A1"))
    tab.type("Loss (%)", "70")
    tab.click("Storms")
    expect notices(tab) == ["Rosetown's A1, wheat at 70, wasn't saved."]
    if each(true, false) { tab.back() } else { tab.click("Rosetown") }
    expect notices(tab) == ["Rosetown's A1, wheat at 70, wasn't saved."]
    expect not may_make_final(tab)
    tab.click("Dismiss A1, Rosetown")
    expect notices(tab).is_empty()
    make_final(tab)
    expect scene.saved() == ["A1 wheat 7"]
  })
}

test "each field that's sent with no signal gets its own notice, which the next person doesn't see" {
  play(() => {
    (scene, _) = (Drafting("D4 wheat 20"), invited("Bo"))
    tab = scene.tab
    tab.set_network(:offline)
    report_by_form(tab, "A1", "61", crop: "canola")
    report_by_form(tab, "B1", "62", crop: "oats")
    tab.click(square("C1"))
    test_tabs.wait(45s)
    tab.set_network(:ok)
    test_tabs.wait(1m)
    expect scene.saved() == ["D4 wheat 20"]
    expect notices(tab)
      == ["Rosetown's A1, canola at 61, wasn't saved.", "Rosetown's B1, oats at 62, wasn't saved."]
    expect not tab.screen().contains("You had typed") and not may_make_final(tab)

    tab.type(css(note_field), "Lodged")
    tab.click("Sign out")
    sign_in_by_form(tab, "Bo", "a-password")
    for label in ["A1", "B1", "C1"] {
      tab.visit("/storms/{scene.storm}?square={label}")
      expect in_form(tab) == "wheat" and notices(tab).is_empty()
      expect not ["61", "62", "Lodged"].any(it => tab.has_text(css("body"), it))
    }
  })
}

test "a notice gives what was entered even if it's not valid, and holds up only its own storm" {
  play(() => {
    Drafting { ann, tab, .. } = Drafting("D4 wheat 20")
    report_fields(ann, open_storm("Biggar"), "A1 wheat 5")
    report_by_form(tab, "A1", "140")
    tab.click(square("B1"))
    tab.type(css(crop_field), "oats")
    for link in ["Storms", "Biggar"] { tab.click(link) }
    expect notices(tab) == [
      "Rosetown's A1, wheat at 140, wasn't saved.",
      "Rosetown's B1, oats with no loss, wasn't saved.",
    ]

    make_final(tab)
  })
}

test "Close gives up an entry that its form refused, but not one whose save has failed" {
  play(() => {
    tab = Drafting().tab
    report_by_form(tab, "A1", "140")
    tab.click("Close")
    tab.set_network(:offline)
    report_by_form(tab, "B1", "40")
    test_tabs.wait(45s)
    expect notices(tab).is_empty() and in_form(tab) == "wheat 40"
    tab.click("Close")
    expect notices(tab) == ["Rosetown's B1, wheat at 40, wasn't saved."]
  })
}

test "removing a draft ends its notice, and leaves none for what its form had" {
  play(() => {
    scene = Drafting("A1 wheat 7")
    tab = scene.tab
    for label in ["A1", "B1"] {
      tab.click(square(label))
      enter(tab, [:loss])
    }

    tab.click(square("A1"))
    if each(true, false) { enter(tab, [:note]) }
    for button in ["Remove", "Remove draft"] { tab.click(button) }
    expect notices(tab) == ["Rosetown's B1, wheat at 65, wasn't saved."]
    expect scene.saved().is_empty()
  })
}

test "dismissing a notice leaves a newer entry in that field's form" {
  play(() => {
    tab = Drafting("A1 wheat 7").tab
    tab.click(square("A1"))
    tab.type("Loss (%)", "70")
    if each(true, false) {
      tab.click("Storms")
      tab.back()
    } else {
      for label in ["B1", "A1"] { tab.click(square(label)) }
    }

    tab.type("Loss (%)", "75")
    tab.click("Dismiss A1, Rosetown")
    expect notices(tab).is_empty() and in_form(tab) == "wheat 75"
  })
}

test "a save that works never shows a notice, and leaves none even if the page isn't told" {
  play(() => {
    scene = Drafting("A1 wheat 7")
    tab = scene.tab
    tab.click(square(each("A1", "B1")))
    enter(tab, [:loss])
    if each(true, false) {
      tab.set_network(each(:ok, :late_request(1s), :late_reply(1s)))
      always(
        () => notices(tab).is_empty(),
        () => {
          tab.click(css("aside .primary"))
          tab.click(square("C1"))
          test_tabs.wait(10s)
        },
      )
    } else {
      tab.set_network(:lost_reply(1000))
      tab.click(css("aside .primary"))
      tab.click(square("C1"))
      test_tabs.wait(2m)
    }

    expect notices(tab).is_empty() and scene.saved().any(it => it.ends_with("wheat 65"))
  })
}

test "an entry that puts back the saved figure gets a notice if an earlier save overtakes it" {
  play(() => {
    scene = Drafting("A1 wheat 7")
    tab = scene.tab
    tab.set_network(:offline)
    for loss in ["70", "7"] {
      tab.click(square("A1"))
      tab.type("Loss (%)", loss)
      tab.click("Save changes")
      tab.click(square("B1"))
      test_tabs.wait(1s)
    }

    tab.set_network(:ok)
    test_tabs.wait(1m)
    expect scene.saved() == ["A1 wheat 70"]
    expect notices(tab) == ["Rosetown's A1, wheat at 7, wasn't saved."]
  })
}

type Mishap = square_taken | drafts_cleared | final_elsewhere | storm_deleted

test "an entry whose form is taken away gets a notice" {
  play(() => {
    mishap = each(Mishap.all)
    has_draft = mishap is :drafts_cleared | :final_elsewhere
    Drafting { storm, ann, tab } = Drafting(if has_draft { "A1 wheat 7" } else { none })
    admin = signed_in("admin")
    tab.click(square("A1"))
    enter(tab, [:crop, :loss])
    match mishap {
      :square_taken => report_fields(invited("Bo").0, storm, "A1 flax 65")
      :drafts_cleared =>
        admin.send(Server.crew.clear_drafts(storm, id_of(admin, "Ann"), Seen.of(1)))
      :final_elsewhere => ann.send(making_final(ann, storm))
      :storm_deleted => admin.send(Server.storms.delete(storm, Seen.of(hail())))
    }

    test_tabs.wait(5s)
    expect notices(tab) == ["Rosetown's A1, flax at 65, wasn't saved."]
  })
}

test "a closed tab's entry gets a notice if its storm is next opened without that field's form" {
  play(() => {
    scene = Drafting("A2 oats 7")
    report_by_form(scene.tab, "A1", "60", crop: "canola")
    (label, part, told) = each(
      ("B2", Part.loss, "Rosetown's B2, canola at 65, wasn't saved."),
      ("B2", Part.crop, "Rosetown's B2, flax with no loss, wasn't saved."),
      ("A2", Part.note, "Rosetown's A2, oats at 7, wasn't saved. Its note was “Lodged”."),
    )

    scene.tab.click(square(label))
    enter(scene.tab, [part])
    entered = in_form(scene.tab)
    scene.tab.close()
    tab = scene.ann.open_tab("/storms/{scene.storm}")
    expect notices(tab) == [told] and not may_make_final(tab)
    if each(true, false) {
      tab.click("Dismiss {label}, Rosetown")
      tab.reload()
    } else {
      tab.click(square(label))
      expect in_form(tab) == entered
      tab.type("Loss (%)", "50")
      tab.click(css("aside .primary"))
    }

    expect notices(tab).is_empty() and may_make_final(tab)
  })
}

test "what's typed, closed or saved in one tab gets no notice in another" {
  play(() => {
    Drafting { storm, ann, tab } = Drafting()
    other = ann.open_tab("/storms/{storm}")
    for button in ["Close", "Save draft"] {
      tab.click(square("A1"))
      enter(tab, [:loss])
      test_tabs.wait(2s)
      expect notices(other).is_empty()
      tab.click(button)
      test_tabs.wait(2s)
      expect notices(other).is_empty()
    }
  })
}

test "when a session ends its entries are hidden, and whoever signs in next gets none of them" {
  play(() => {
    (Drafting { storm, tab, .. }, _, admin) = (Drafting(), invited("Bo"), signed_in("admin"))
    for label in ["A1", "B1"] {
      tab.click(square(label))
      enter(tab, Part.all)
    }

    expect tab.screen().contains("Lodged")
    admin.send(Server.people.set_disabled(id_of(admin, "Ann"), true))
    test_tabs.wait(1m)
    expect not tab.screen().contains("Lodged")
    sign_in_by_form(tab, "Bo", "a-password")
    expect not tab.screen().contains("Lodged")
    tab.visit("/storms/{storm}?square=B1")
    expect in_form(tab) == "wheat" and notices(tab).is_empty()
  })
}

type Ending = recorded | canceled | went_back | voided

test "a second look that's dropped gets a notice too, which doesn't hold up making final" {
  play(() => {
    (Drafting { storm, tab, .. }, (bo, bo_id)) = (Drafting("D4 wheat 20"), invited("Bo"))
    (admin, ending) = (signed_in("admin"), each(Ending.all))
    report_as_final(bo, storm, "A1 wheat 80")
    send_to(admin, id_of(admin, "Ann"), storm, "A1")
    tab.visit("/storms/{storm}")
    tab.click(css("nav a[href='/second-looks']"))
    tab.click("Record A1, Rosetown")
    tab.type("Loss (%)", "55")
    match ending {
      :recorded => tab.click("Record")
      :canceled => tab.click("Cancel")
      :went_back => tab.back()
      :voided => admin.send(void_call(storm, "A1", bo_id))
    }

    test_tabs.wait(5s)
    if ending is :recorded | :canceled {
      expect notices(tab).is_empty()
      return
    }

    expect notices(tab) == ["Your second look at Rosetown's A1, wheat at 55, wasn't saved."]
    if ending is :voided { tab.back() }
    expect may_make_final(tab)
  })
}

test "a late result is accepted, with no notice, if its inspector has been sent there afresh" {
  play(() => {
    (storm, (ann, ann_id), (bo, bo_id)) = (open_storm(), invited("Ann"), invited("Bo"))
    ((cy, _), (sue, _)) = (invited("Cy"), invited("Sue", :supervisor))
    report_as_final(bo, storm, "C1 wheat 3")
    send_to(sue, ann_id, storm, "C1")
    tab = ann.open_tab("/second-looks")
    tab.click("Record C1, Rosetown")
    tab.type("Loss (%)", "40")
    tab.set_network(:late_request(10s), only: "second_looks/record")
    tab.click("Record")
    sue.send(void_call(storm, "C1", bo_id))
    report_as_final(cy, storm, "C1 wheat 45")
    send_to(sue, ann_id, storm, "C1")
    expect sue.send(Server.look_lists.all()).map(look => look.second) == [none]

    test_tabs.wait(20s)
    expect tab.is_visible("You found 40% lost, in wheat.") and notices(tab).is_empty()
    expect sue.open_tab("/second-looks").texts(css(".look-table td"))
      == ["C1", "Rosetown", "Done blind", "45% Cy", "40% Ann", "5 points lower"]
  })
}

// How an adjuster leaves a field's form, after pressing Save or not.
type Exit = other_square | link | link_and_back | close

type Signal = good | slow | lost_reply | short_outage | long_outage

// Visits a few fields on this signal. `owed` gets each one's latest entry that she didn't give up.
fn work(scene: Drafting, signal: Signal, edit rng: random.Rng, edit owed: Map<Text, Text>) {
  tab = scene.tab
  match signal {
    :good => {}
    :slow => tab.set_network(:late_request(20s), optional: true)
    :lost_reply => tab.set_network(:lost_reply(2), optional: true)
    :short_outage | :long_outage => tab.set_network(:offline)
  }

  for _ in 0..=rng.below(4) {
    label = Text(rng.choice(["A1", "B1", "C1"]) else never)
    tab.click(square(label))
    is_changed = rng.chance(0.8)
    if is_changed {
      if rng.chance(0.5) {
        tab.type(css(crop_field), rng.choice(["flax", "rye"]) else never)
      }

      tab.type("Loss (%)", "{rng.below(101)}")
      tab.type(css(note_field), "n{rng.below(1 << 40)}")  // So no two entries are alike.
    }

    (entry, is_sent) = (in_form(tab), is_changed and rng.chance(0.6))
    if is_sent { tab.click(css("aside .primary")) }

    // A link waits for the server.
    exits = Exit.all.filter(it => signal is :good or it is :other_square | :close)
    exit = rng.choice(exits) else never
    if is_sent or (is_changed and exit is not :close) { owed[label] = entry }
    if exit is :link | :link_and_back { tab.click("Storms") }
    if exit is :link { tab.click("Rosetown") }
    if exit is :link_and_back { tab.back() }
    if exit is :close and tab.is_visible("Close") { tab.click("Close") }
    tab.click(square("F4"))
    test_tabs.wait(1s)
  }

  test_tabs.wait(if signal is :long_outage { 45s } else { 5s })
  tab.set_network(:ok)
  test_tabs.wait(1m)
}

test "each field's latest entry is given up, saved or named, and only that holds up making final" (
  seed: sim.Seed,
) {
  set_time_limit(5m)
  play(() => {
    scene = Drafting("A1 wheat 7, D4 wheat 20")
    var rng = random.new(seed), owed = Map<Text, Text>()
    for _ in 0..3 {
      work(scene, rng.choice(Signal.all) else never, edit rng, edit owed)
      saved = scene.saved()
      owed.retain((label, entry) => not saved.has("{label} {entry}"))
      expected = owed.map((label, entry) => {
        [crop, loss, note] = entry.words().list() else never
        "Rosetown's {label}, {crop} at {loss}, wasn't saved. Its note was “{note}”."
      })

      expect notices(scene.tab) == expected.sorted()
      expect not scene.tab.screen().contains("You had typed")  // Stet's words, which name no field.
      expect may_make_final(scene.tab) == owed.is_empty()
      if rng.choice(owed.keys()) is some(label) and rng.chance(0.5) {
        scene.tab.click("Dismiss {label}, Rosetown")
        _ = owed.swap_remove(label)
      }
    }
  })
}

// ## Making drafts final while one isn't saved

test "a correction that's typed but not saved keeps the old figure from becoming final" {
  play(() => {
    Drafting { storm, ann, tab } = Drafting("A1 wheat 4")
    tab.click(square("A1"))
    tab.type("Loss (%)", "45")
    tab.click("Make my estimates final")
    expect not tab.is_visible("Make 1 estimate final?")
    expect tab.screen().contains("Save the field that you're editing, or close it")

    tab.click("Save changes")
    tab.click(square("B1"))
    tab.type("Loss (%)", "7")
    tab.click("Close")  // That gives it up.
    tab.click("Make my estimates final")
    tab.click("Make final")
    expect tab.is_visible("Your estimates are final.") and fields_shown(ann, storm) == "A1 wheat 45"
  })
}

type Entry = new_field | other_loss | other_crop | note | removal

// Starts the entry on a map that has drafts at A1 and A2. Returns the buttons that send it, and the
// drafts that there would then be.
fn begin(tab: BrowserTab, entry: Entry) -> (List<Text>, Text) {
  tab.click(square(if entry is :new_field { "B2" } else { "A1" }))
  match entry {
    :new_field | :other_loss => tab.type("Loss (%)", "45")
    :other_crop => tab.type(css(crop_field), "oats")
    :note => tab.type(css(note_field), "Flat")
    :removal => {}
  }

  match entry {
    :new_field => (["Save draft"], "A1 wheat 4, A2 wheat 9, B2 wheat 45")
    :other_loss => (["Save changes"], "A1 wheat 45, A2 wheat 9")
    :other_crop => (["Save changes"], "A1 oats 4, A2 wheat 9")
    :note => (["Save changes"], "A1 wheat 4 Flat, A2 wheat 9")
    :removal => (["Remove", "Remove draft"], "A2 wheat 9")
  }
}

type Progress = typed | reloaded | sent | sent_slowly | sent_in_outage

test "what becomes final has all that the adjuster entered, however far its save has got" {
  play(() => {
    scene = Drafting("A1 wheat 4, A2 wheat 9")
    tab = scene.tab
    (entry, progress) = (each(Entry.all), each(Progress.all))
    (buttons, meant) = begin(tab, entry)
    if progress is :typed | :reloaded {
      if entry is :removal { return }  // There's nothing to type.
      if progress is :reloaded { tab.reload() }
    } else {
      if progress is :sent_slowly { tab.set_network(:late_request(10s)) }
      if progress is :sent_in_outage { tab.set_network(:offline) }
      for button in buttons { tab.click(button) }
      if tab.is_visible("Close") { tab.click("Close") }
    }

    // The network comes back after the page has given up on the entry, but not on what follows it.
    if progress is :sent_in_outage { test_tabs.wait(20s) }
    tab.click("Make my estimates final")
    if tab.is_visible("Make final") { tab.click("Make final") }
    test_tabs.wait(15s)
    tab.set_network(:ok)
    test_tabs.wait(1m)

    standing = scene.ann.send(Server.maps.of_storm(scene.storm)).standing
    expect standing is :reporting or scene.saved().join(", ") == meant
    if progress is :sent { expect standing is :finished }
  })
}
