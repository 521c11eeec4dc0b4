import sim
import tasks
import test_tabs { css }
import server/scenarios { anonymous }
import ./helpers/accounts { invited, signed_in }
import ./helpers/requests { hail, making_final, open_storm, report_fields }
import ./main { play }
import ./people

test "a supervisor opens a storm, and an adjuster's list shows it at once"
    with scenarios, test_tabs {
  play(() => {
    (office, truck) = (signed_in("admin").open_tab("/"), invited("Ann").0.open_tab("/"))
    expect truck.has_text(css("main"), "No storms yet") and not truck.is_visible("New storm")
    office.click("New storm")
    office.type("Name", "Rosetown")
    office.type("Date of the hail", "2026-07-14")
    office.click("Open storm")
    expect test_tabs.becomes_true(5s, () => truck.has_text(css(".storm-card"), "Jul 14, 2026"))
  })
}

test "a mistake in a new storm is explained" with scenarios, test_tabs {
  play(() => {
    office = signed_in("admin").open_tab("/")
    office.click("New storm")
    office.type("Name", "Rosetown")
    office.type("Fields west to east", "27")
    office.click("Open storm")
    expect office.is_visible("A map has 1 to 26 columns.")
    office.type("Fields west to east", "26")
    office.type("Date of the hail", "2027-03-02")
    office.click("Open storm")
    expect office.is_visible("That day hasn't come yet.")
  })
}

test "storms are listed by the day of the hail, twelve to a page" with scenarios, test_tabs {
  play(() => {
    admin = signed_in("admin")
    for day in [5, 13, 1, 2, 3, 4, 6, 7, 8, 9, 10, 11, 12] {
      _ = admin.send(Server.storms.open(hail("July {day}", "2026-07-{day.zero_pad(2)}")))
    }

    tab = admin.open_tab("/")
    expect tab.texts(css(".storm-card h2")) == List.filled_by(12, i => "July {13 - i}")
    tab.click("Earlier storms")
    expect tab.texts(css(".storm-card h2")) == ["July 1"]
  })
}

test "an adjuster can't open a storm, and a visitor can't list them" with scenarios {
  play(() => {
    expect invited("Ann").0.send(Server.storms.open(hail())) fails e and e.kind is :forbidden
    expect anonymous().send(Server.storms.list(none)) fails e and e.kind is :signed_out
  })
}

test "a map with fields can grow, but can't shrink or be deleted" with scenarios, test_tabs {
  play(() => {
    (storm, admin) = (open_storm(), signed_in("admin"))
    report_fields(invited("Ann").0, storm, "F4 wheat 5")
    tab = admin.open_tab("/storms/{storm}")
    expect tab.is_visible("Hail of Jul 14, 2026 · 1 field reported")
    tab.click("Edit storm")
    expect not tab.is_visible("Delete storm")
    expect admin.send(Server.storms.delete(storm, Seen.of(hail()))) fails e
      and e.message.contains("can't be deleted")

    tab.type("Fields north to south", "3")
    tab.click("Save")
    expect tab.is_visible("Fields have been reported, so the map can grow but not shrink.")
    tab.type("Fields north to south", "5")
    tab.click("Save")
    expect tab.count(css(".square")) == 30
  })
}

test "an empty storm can be deleted, and an adjuster who has it open is told"
    with scenarios, test_tabs {
  play(() => {
    (storm, (ann, _)) = (open_storm(), invited("Ann"))
    expect ann.send(Server.storms.delete(storm, Seen.of(hail()))) fails e and e.kind is :forbidden
    (office, truck) =
      (signed_in("admin").open_tab("/storms/{storm}"), ann.open_tab("/storms/{storm}"))
    office.click("Edit storm")
    office.click("Delete storm")
    expect office.address() == "/" and office.has_text(css("main"), "No storms yet")
    expect test_tabs.becomes_true(5s, () => truck.screen().contains("It may have been deleted."))
  })
}

test "one supervisor's edit doesn't undo another's, or move a storm into the future"
    with scenarios {
  play(() => {
    (storm, admin, (sue, _)) = (open_storm(), signed_in("admin"), invited("Sue", :supervisor))
    expect sue.send(Server.storms.change(storm, Edit.of(hail(), hail(date: "2062-07-14")))) fails e
      and e.message == "That day hasn't come yet."
    _ = sue.send(Server.storms.change(storm, Edit.of(hail(), hail("Biggar"))))
    expect admin.send(Server.storms.change(storm, Edit.of(hail(), hail("Eston")))) fails e
      and e.code == "changed_elsewhere"
  })
}

test "someone who was promoted with drafts in a storm can't change it until those are final"
    with scenarios {
  play(() => {
    (storm, (bo, bo_id)) = (open_storm(), invited("Bo"))
    report_fields(bo, storm, "B1 wheat 50")
    signed_in("admin").send(Server.people.set_role(bo_id, :supervisor))
    moving = Server.storms.change(storm, Edit.of(hail(), hail(date: "2020-07-14")))
    expect bo.send(moving) fails e and e.kind is :forbidden
    bo.send(making_final(bo, storm))
    expect bo.send(moving) == hail(date: "2020-07-14")
  })
}

// ## One hail, opened twice

const is_a_double =
  "Another storm has that name and date. Use that one, or change the name or the date."

test "a storm isn't opened or moved onto another's name and date" with scenarios {
  play(() => {
    (admin, original) = (signed_in("admin"), hail("Rosetown", "2026-07-01"))
    first = admin.send(Server.storms.open(original))
    expect open_storm(" rosetown ", "2026-07-01") fails e and e.message == is_a_double

    (next_day, second) = (hail("Rosetown", "2026-07-02"), open_storm("Rosetown", "2026-07-02"))
    expect admin.send(Server.storms.change(second, Edit.of(next_day, original))) fails e
      and e.message == is_a_double
    larger = StormDetails { ..original, columns: 9 }
    expect admin.send(Server.storms.change(first, Edit.of(original, larger))) == larger
  })
}

test "of three supervisors who open one hail at once, exactly one does" (_: sim.Seed)
    with scenarios {
  play(() => {
    staff = ["Sue", "Tom", "Una"].map(name => invited(name, :supervisor).0)
    simulate(only: [], () => {
      replies = tasks.map_index(3, i => staff[i].post_call(Server.storms.open(hail())))
      expect replies.count(reply => reply.status() == 200) == 1
      expect replies.count(reply => reply.contains(is_a_double)) == 2
    })
  })
}

test "a double is refused in its form, which keeps what was typed" with scenarios, test_tabs {
  play(() => {
    (_, other) = (open_storm("Rosetown", "2026-07-01"), open_storm("Biggar"))
    (address, opener, button) =
      each((Text("/"), "New storm", "Open storm"), ("/storms/{other}", "Edit storm", "Save"))
    tab = signed_in("admin").open_tab(address)
    tab.click(opener)
    tab.type("Name", "ROSETOWN")
    tab.type("Date of the hail", "2026-07-01")
    tab.click(button)
    expect tab.has_text(css("dialog form"), is_a_double)
    expect tab.value("Name") == "ROSETOWN" and tab.value("Date of the hail") == "2026-07-01"
    tab.type("Date of the hail", "2026-07-02")
    tab.click(button)
    expect tab.texts(css("h1")) == ["ROSETOWN"]
  })
}

// ## A mistyped year

const is_too_early = "Enter a date in 2000 or later."

test "a storm can't be opened or moved to before 2000" with scenarios {
  play(() => {
    (storm, admin, date) = (open_storm(), signed_in("admin"), each("0026-07-01", "1999-12-31"))
    expect open_storm("Biggar", date) fails e and e.message == is_too_early
    expect admin.send(Server.storms.change(storm, Edit.of(hail(), hail(date: date)))) fails e
      and e.message == is_too_early
    _ = open_storm("Biggar", "2000-01-01")
  })
}

test "an early date is refused in its form, which keeps what was typed" with scenarios, test_tabs {
  play(() => {
    tab = signed_in("admin").open_tab("/")
    tab.click("New storm")
    tab.type("Name", "Rosetown")

    // Stet's date field stops a short year itself, before the server is asked.
    (date, refusal) = each(("1999-12-31", is_too_early), ("0026-07-01", "Enter the year in full."))
    tab.type("Date of the hail", date)
    tab.click("Open storm")
    expect tab.is_visible(refusal)
    expect tab.value("Name") == "Rosetown" and tab.value("Date of the hail") == date
  })
}

test "a double or an early date that's saved already can stay or be corrected, but not spread" {
  (double, early) = (hail().to_storm(), hail(date: "0026-07-14").to_storm())
  var db = State {}
  for id, storm in [double, double, early] { db.storms.insert("{id}", storm) }
  for (saved, edited, is_accepted) in [
    (double, Storm { ..double, columns: 9 }, true),
    (double, Storm { ..double, name: "ROSETOWN" }, true),
    (double, Storm { ..double, name: "Rosetown East" }, true),
    (double, Storm { ..early, name: "Biggar" }, false),
    (early, Storm { ..early, name: "Biggar", columns: 9 }, true),
    (early, hail(date: "2026-07-15").to_storm(), true),
    (early, hail(date: "0026-07-15").to_storm(), false),
    (early, double, false),
  ] {
    if is_accepted {
      expect check_name_and_date(db, edited, saved, Clock.now()) succeeds
    } else {
      expect check_name_and_date(db, edited, saved, Clock.now()) fails _
    }
  }
}
