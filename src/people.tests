import sim
import tasks
import test_tabs { open_tab }
import server/scenarios { anonymous, checkpoint, kill, start, wait }
import ./account
import ./helpers/accounts { email_of, id_of, invited, mailed_code, signed_in }
import ./helpers/requests { at, fields_shown, open_storm, report_as_final, report_fields, wheat }
import ./main { play }
import ./maps
import ./people
import ./reports
import ./reset

test "an admin invites someone as a supervisor, demotes them, and disables them"
    with scenarios, test_tabs {
  play(() => {
    (office, since) = (signed_in("admin").open_tab("/account"), checkpoint())
    office.click("People")
    office.type("Their name", "ann")
    office.type("Their email", "ann@example.com")
    office.type("Their role", "supervisor")
    office.click("Invite")
    anonymous().send(Server.reset.set_password(mailed_code("ann", since), "a-password"))

    ann = signed_in("ann")
    expect ann.send(Server.people.list()).size == 2
    office.click("Make ann@example.com adjuster")
    expect ann.send(Server.people.list()) fails e and e.kind is :forbidden
    office.click("Disable ann@example.com")
    expect ann.send(Server.people.list()) fails e and e.kind is :signed_out
  })
}

test "a supervisor can't give a role, or change their equals or an admin" with scenarios {
  play(() => {
    ((ann, _), _) = (invited("ann", :supervisor), invited("bo", :supervisor))
    inviting = Server.people.invite("cy", "cy@example.com", :supervisor)
    expect ann.send(inviting) fails e and e.kind is :forbidden
    for person in ann.send(Server.people.list()) {
      expect ann.send(Server.people.set_disabled(person.id, true)) fails e and e.kind is :forbidden
    }
  })
}

test "an admin can disable another, even the first, but not themselves" with scenarios {
  play(() => {
    ((ann, ann_id), first) = (invited("ann", :admin), signed_in("admin"))
    ann.send(Server.people.set_disabled(id_of(ann, "admin"), true))
    expect first.send(Server.people.list()) fails e and e.kind is :signed_out
    expect ann.send(Server.people.set_disabled(ann_id, true)) fails e and e.kind is :forbidden
  })
}

test "promoting an adjuster asks first" with scenarios, test_tabs {
  play(() => {
    (ann, _) = invited("ann")
    office = signed_in("admin").open_tab("/people")
    for (answer, is_promoted) in [("Cancel", false), ("Promote", true)] {
      office.click("Make ann@example.com supervisor")
      office.click(answer)
      expect ann.send(Server.account.is_supervisor()) == is_promoted
    }
  })
}

// ## Two people with one name

const is_taken = "Someone else has that name. Add an initial or a surname."

fn invite_as(name: Str, email: Str) {
  signed_in("admin").send(Server.people.invite(name, email, :adjuster))
}

test "nobody is invited under another's name, until that invitation is withdrawn" with scenarios {
  play(() => {
    (admin, _) = (signed_in("admin"), invited("Ann"))
    since = checkpoint()
    expect invite_as("ann ", email_of("Kay")) fails e and e.message == is_taken
    wait(1m)
    expect since.outgoing_calls("MAIL").is_empty() and admin.send(Server.people.list()).size == 2

    for _ in 0..2 { invite_as("Ann K.", email_of("Kay")) }
    expect invite_as("Ann K.", email_of("Kim")) fails e and e.message == is_taken
    admin.send(Server.people.withdraw(id_of(admin, "Kay")))
    invite_as("Ann K.", email_of("Kim"))
  })
}

test "a disabled person keeps their name, and inviting again can't take it" with scenarios {
  play(() => {
    signed_in("admin").send(Server.people.set_disabled(invited("Ann").1, true))
    invite_as("Zoë", email_of("Zoe"))
    expect invite_as("Ann", email_of(each("Kay", "Zoe"))) fails e and e.message == is_taken
    expect invite_as("\u{a0}ZOË", email_of("Kay")) fails e and e.message == is_taken
  })
}

test "of three invitations under one name at once, exactly one is accepted" (_: sim.Seed)
    with scenarios {
  play(() => {
    admin = signed_in("admin")
    simulate(only: [], () => {
      replies = tasks.map_index(3, i => {
        admin.post_call(Server.people.invite("Ann", "ann{i}@example.com", :adjuster))
      })

      expect replies.count(reply => reply.status() == 200) == 1
      expect replies.count(reply => reply.contains(is_taken)) == 2
    })
  })
}

test "a name that's taken is refused in its form, which keeps what was typed"
    with scenarios, test_tabs {
  play(() => {
    (_, office) = (invited("Ann"), signed_in("admin").open_tab("/people"))
    office.type("Their name", "ann ")
    office.type("Their email", "kay@example.com")
    office.click("Invite")
    expect office.has_text(test_tabs.css("form"), is_taken)
    expect office.value("Their name") == "ann " and office.value("Their email") == "kay@example.com"
    office.type("Their name", "Ann K.")
    office.click("Invite")
    expect office.is_visible("The invitation is on its way.")
  })
}

test "each admin that the settings add gets a name of their own" with scenarios {
  play(() => {
    for email in ["second@example.com", "third@example.com"] {
      kill()
      start(["ADMIN_EMAIL={email}"])
    }

    names = signed_in("admin").send(Server.people.list()).map(person => person.name)
    expect names.sorted() == ["Admin", "Admin 2", "Admin 3"]
  })
}

// ## Requests that outlast a change of role

test "a report that's still arriving when its sender is promoted is refused" with scenarios {
  play(() => {
    (storm, admin, (bo, bo_id)) = (open_storm(), signed_in("admin"), invited("Bo"))
    report_as_final(invited("Ann").0, storm, "A1 wheat 83")
    (reply, _) = tasks.all(
      () => bo.with_slow_body(2s).post_call(Server.reports.add(storm, at("B1"), wheat(83))),
      () => {
        wait(500ms)
        admin.send(Server.people.set_role(bo_id, :supervisor))
        expect fields_shown(bo, storm) == "A1 wheat 83"
      },
    )

    expect reply.status() == 403 and fields_shown(bo, storm) == "A1 wheat 83"
  })
}

test "a query that's still arriving when its sender is demoted gets an adjuster's answer"
    with scenarios {
  play(() => {
    (storm, admin, (ann, _)) = (open_storm(), signed_in("admin"), invited("Ann"))
    (sue, sue_id) = invited("Sue", :supervisor)
    (map, _) = tasks.all(
      () => sue.with_slow_body(2s).send(Server.maps.of_storm(storm)),
      () => {
        wait(500ms)
        admin.send(Server.people.set_role(sue_id, :adjuster))
        report_as_final(ann, storm, "A1 wheat 83")
      },
    )

    expect map.taken == [at("A1")] and map.fields.is_empty() and map.review is none
    report_fields(sue, storm, "B1 wheat 50")
  })
}

test "a supervisor who is made an adjuster before they accept can report in every storm"
    with scenarios {
  play(() => {
    (storm, admin) = (open_storm(), signed_in("admin"))
    report_as_final(invited("Ann").0, storm, "A1 wheat 83")
    admin.send(Server.people.invite("Bo", email_of("Bo"), :supervisor))
    wait(1m)
    if each(true, false) {
      admin.send(Server.people.set_role(id_of(admin, "Bo"), :adjuster))
    }

    (bo, _) = invited("Bo", :adjuster)
    report_fields(bo, storm, "B1 wheat 50")
    expect fields_shown(bo, storm) == "B1 wheat 50"
  })
}
