import calls { Edit, Seen }
import server/access_test { Customer }
import server/scenarios { Reply, TestClient, anonymous }
import server/two_worlds
import ../share/crops { Crop }
import ./crew
import ./helpers/accounts { id_of, invited, signed_in }
import ./helpers/requests {
  at, making_final, open_storm, report_as_final, report_fields, seen_at, send_to, void_call, wheat,
  withdraw_call,
}
import ./helpers/scenes { Trio }
import ./main { play }
import ./pairs
import ./people
import ./reports { Report }
import ./second_looks

// This fails if a user can see or change what's another's, or use what's only for staff. It finds
// each export by itself. What the app is meant to share is listed here.
test "each route keeps users apart" with scenarios {
  set_time_limit(5m)
  access_test.run(play, set_up_users, [
    :shared("/_calls/account/join"),
    :shared("/_calls/reset/*"),
    :shared("/_calls/storms/list"),
    :shared_input("/_calls/maps/* /_calls/reports/*", "storm_id"),
    :shared_input("/_calls/reports/*", "note"),  // A note may have any text in it.
  ])
}

// The test above lets a `:shared` route send anything. This one plays a scene twice, changing only
// a secret, and fails if any route then sends an outsider something different.
test "only staff can tell what a member's email address is" with scenarios {
  set_time_limit(5m)
  two_worlds.run(play, worlds => {
    (admin, (bo, bo_id)) = (signed_in("admin"), invited("bo"))
    storm = open_storm()
    report_fields(bo, storm, "B1 wheat 50")
    _ = worlds.secretly_either(
      owner: admin,
      outsiders: [bo, anonymous()],
      () => admin.post_call(Server.people.invite("Ann", "ann@example.com", :adjuster)),
      () => admin.post_call(Server.people.invite("Ann", "amy@example.com", :adjuster)),
    )

    guess_at_a1(bo, storm)
    finish_and_be_cleared(bo, bo_id)
  })
}

test "nothing tells an adjuster a neighbor's figure before their own are final" with scenarios {
  set_time_limit(5m)
  two_worlds.run(play, worlds => {
    (storm, (ann, _), (bo, _), (cy, cy_id)) =
      (open_storm(), invited("Ann"), invited("Bo"), invited("Cy"))
    report_fields(bo, storm, "B1 wheat 50")
    _ = worlds.secretly_either(
      owner: ann,
      outsiders: [bo, cy, anonymous()],
      () => ann.post_call(Server.reports.add(storm, at("A1"), wheat(30))),
      () => ann.post_call(Server.reports.add(storm, at("A1"), Report { crop: :oats, loss: 90 })),
    )

    ann.send(making_final(ann, storm))
    send_to(signed_in("admin"), cy_id, storm, "A1")
    guess_at_a1(bo, storm)
    guess_at_a1(cy, storm)

    // Finishing another storm shows nothing of this one.
    report_as_final(bo, open_storm("Biggar"), "A1 wheat 30")
  })
}

// Ann's figure mustn't give Bo's A2 a warning, or take away the one that B1 has.
test "no warning of a slip tells an adjuster a neighbor's figure" with scenarios {
  set_time_limit(5m)
  is_final = each(false, true)
  two_worlds.run(play, worlds => {
    (storm, (ann, _), (bo, bo_id)) = (open_storm(), invited("Ann"), invited("Bo"))
    report_fields(bo, storm, "B1 wheat 30, C1 wheat 90, A2 wheat 30")
    _ = worlds.secretly_either(
      owner: ann,
      outsiders: [bo],
      () => ann.post_call(Server.reports.add(storm, at("A1"), wheat(30))),
      () => ann.post_call(Server.reports.add(storm, at("A1"), wheat(90))),
    )

    if is_final { ann.send(making_final(ann, storm)) }
    guess_at_a1(bo, storm)
    finish_and_be_cleared(bo, bo_id)
  })
}

test "nothing tells a supervisor or a finished adjuster what's in a draft" with scenarios {
  set_time_limit(5m)
  two_worlds.run(play, worlds => {
    (storm, cleared, admin) = (open_storm(), open_storm("Biggar"), signed_in("admin"))
    ((ann, ann_id), (bo, bo_id), (cy, cy_id)) = (invited("Ann"), invited("Bo"), invited("Cy"))
    report_as_final(bo, storm, "B1 wheat 50")
    report_fields(cy, storm, "A2 wheat 30")
    _ = worlds.secretly_either(
      owner: ann,
      outsiders: [admin, bo, cy],
      () => report_a1(ann, [storm, cleared], wheat(30)),
      () => report_a1(ann, [storm, cleared], Report { crop: :oats, loss: 90, note: "Flat" }),
    )

    _ = admin.post_call(Server.crew.clear_drafts(storm, ann_id, Seen.of(2)))
    _ = admin.post_call(void_call(storm, "A1", ann_id))
    for outsider in [admin, bo, cy] { guess_at_a1(outsider, storm) }

    // These work, so they run on past the checks that refuse the guesses.
    send_to(admin, cy_id, storm, "B1")
    admin.send(withdraw_call(admin, storm, "B1", cy_id))
    cy.send(making_final(cy, storm))
    admin.send(Server.crew.clear_drafts(cleared, ann_id, Seen.of(1)))
    admin.send(void_call(storm, "B1", bo_id))
    admin.send(Server.people.invite("Di", "di@example.com", :adjuster))
    admin.send(Server.people.withdraw(id_of(admin, "Di")))
  })
}

test "nothing tells another adjuster what a second look found" with scenarios {
  set_time_limit(5m)
  is_voided = each(false, true)
  two_worlds.run(play, worlds => {
    (storm, admin, (ann, ann_id), (bo, _), (cy, cy_id)) =
      (open_storm(), signed_in("admin"), invited("Ann"), invited("Bo"), invited("Cy"))
    report_as_final(ann, storm, "A1 wheat 80")
    report_fields(bo, storm, "B1 wheat 50")
    send_to(admin, cy_id, storm, "A1")
    _ = worlds.secretly_either(
      owner: cy,
      outsiders: [ann, bo],
      () => cy.post_call(Server.second_looks.record(storm, at("A1"), wheat(30))),
      () => cy.post_call(Server.second_looks.record(storm, at("A1"), wheat(90))),
    )

    guess_at_a1(ann, storm)
    guess_at_a1(bo, storm)
    bo.send(making_final(bo, storm))
    if is_voided { admin.send(void_call(storm, "A1", ann_id)) }
  })
}

test "nothing tells an adjuster that their field was picked" with scenarios {
  set_time_limit(5m)
  two_worlds.run(play, worlds => {
    (storm, admin, (ann, ann_id), (bo, bo_id)) =
      (open_storm(), signed_in("admin"), invited("Ann"), invited("Bo"))
    report_as_final(ann, storm, "A1 wheat 80")
    report_fields(bo, storm, "B1 wheat 50")
    _ = worlds.secretly(
      owner: admin,
      outsiders: [ann, bo],
      () => admin.post_call(Server.second_looks.pick(storm, at("A1"), Seen.of(ann_id))),
    )
    for outsider in [ann, bo] { guess_at_a1(outsider, storm) }
    finish_and_be_cleared(bo, bo_id)
  })
}

test "nothing tells others what a voided estimate said, or why it was voided" with scenarios {
  set_time_limit(5m)
  two_worlds.run(play, worlds => {
    storm = open_storm()
    ((ann, ann_id), (bo, _), (cy, cy_id)) = (invited("Ann"), invited("Bo"), invited("Cy"))
    report_as_final(bo, storm, "B1 wheat 50")
    report_fields(cy, storm, "A2 wheat 30")
    _ = worlds.secretly_either(
      owner: ann,
      outsiders: [bo, cy],
      () => report_and_be_voided(ann, ann_id, storm, "A1 wheat 30"),
      () => report_and_be_voided(ann, ann_id, storm, "A1 oats 90"),
    )

    for outsider in [bo, cy] { guess_at_a1(outsider, storm) }
    finish_and_be_cleared(cy, cy_id)
  })
}

test "no slope tells anyone what's in a draft behind a fence" with scenarios {
  set_time_limit(5m)
  two_worlds.run(play, worlds => {
    (storm, admin) = (open_storm(), signed_in("admin"))
    ((ann, _), (bo, _), (cy, cy_id)) = (invited("Ann"), invited("Bo"), invited("Cy"))
    report_as_final(ann, storm, "B1 wheat 20, B2 wheat 20, B3 wheat 20")
    report_as_final(bo, storm, "C1 wheat 40, C2 wheat 40, C3 wheat 40, D2 wheat 40, D3 wheat 40")
    _ = worlds.secretly_either(
      owner: cy,
      outsiders: [admin, ann, bo],
      () => cy.post_call(Server.reports.add(storm, at("A1"), wheat(30))),
      () => cy.post_call(Server.reports.add(storm, at("A1"), wheat(0))),
    )

    for outsider in [admin, ann, bo] { guess_at_a1(outsider, storm) }
    finish_and_be_cleared(cy, cy_id)
    admin.send(Server.people.invite("Di", "di@example.com", :adjuster))
    admin.send(Server.people.withdraw(id_of(admin, "Di")))
  })
}

test "nothing tells a pattern's two adjusters whom its second looks point to" with scenarios {
  set_time_limit(5m)
  two_worlds.run(play, worlds => {
    (crew, (di, di_id)) = (Trio(), invited("Di"))
    storm = crew.strips(List.filled(3, Text("20 20 40 40")))
    for label in ["C1", "C2", "C3"] { send_to(crew.sue, di_id, storm, label) }
    for label in ["C1", "C2"] {
      di.send(Server.second_looks.record(storm, at(label), wheat(30)))
    }

    _ = worlds.secretly_either(
      owner: di,
      outsiders: [crew.ann, crew.bo],
      () => di.post_call(Server.second_looks.record(storm, at("C3"), wheat(30))),
      () => di.post_call(Server.second_looks.record(storm, at("C3"), wheat(40))),
    )

    for outsider in [crew.ann, crew.bo] { guess_at_a1(outsider, storm) }
    finish_and_be_cleared(crew.bo, crew.bo_id)
  })
}

// two_worlds can't make up these three calls by itself.
fn finish_and_be_cleared(adjuster: TestClient, id: Str) {
  (finished, cleared) = (open_storm("Biggar"), open_storm("Kindersley"))
  report_as_final(adjuster, finished, "A1 wheat 30")
  report_fields(adjuster, cleared, "A1 wheat 30")
  for call in [Server.crew.clear_drafts(cleared, id, Seen.of(1)), void_call(finished, "A1", id)] {
    expect adjuster.send(call) fails e and e.kind is :forbidden
    signed_in("admin").send(call)
  }
}

fn report_a1(adjuster: TestClient, storms: [Text], report: Report) -> Reply {
  replies = storms.map(storm => adjuster.post_call(Server.reports.add(storm, at("A1"), report)))
  expect replies.all(reply => reply.status() == 200)
  copy replies[0]
}

fn report_and_be_voided(adjuster: TestClient, id: Str, storm: Str, field: Str) -> Reply {
  report_as_final(adjuster, storm, field)
  signed_in("admin").post_call(void_call(storm, "A1", id, "It can't be {field}"))
}

// The guess is right in just one of the two worlds.
fn guess_at_a1(outsider: TestClient, storm: Str) {
  _ = outsider.post_call(Server.reports.add(storm, at("A1"), wheat(30)))
  _ = outsider.post_call(Server.reports.change(storm, at("A1"), Edit.of(wheat(30), wheat(31))))
  _ = outsider.post_call(Server.reports.remove(storm, at("A1"), Seen.of(wheat(30))))
  _ = outsider.post_call(Server.second_looks.record(storm, at("A1"), wheat(30)))
  _ = outsider.post_call(Server.reports.make_final(storm, Seen.of([(at("A1"), wheat(30))])))
}

// What a supervisor may use follows `except`, so that a route that's added later is refused too.
const only_for_admins = """
  /_calls/people/* except /_calls/people/list /_calls/people/invite /_calls/people/withdraw
  /_calls/people/set_disabled
  """

// This is called for each of two users, on one server.
fn set_up_users(name: Str) -> Customer {
  (user, signed_out, admin) = (invited(name).0, invited("old-{name}").0, signed_in("admin"))
  expect signed_out.post("/_calls/sign_out", "").status() == 204
  ((clerk, _), (leaver, leaver_id)) =
    (invited("clerk-{name}", :supervisor), invited("left-{name}", :supervisor))
  use_the_app(user, name)
  Customer {
    people: [user],
    staff: [copy admin, copy clerk],  // They may see every user's data.
    staff_only: [
      "/_calls/crew/* /_calls/pairs/* /_calls/people/* /_calls/voiding/*",
      "/_calls/look_lists/* except /_calls/look_lists/mine",
      "/_calls/second_looks/* except /_calls/second_looks/record",
      "/_calls/storms/* except /_calls/storms/list",
    ],
    refused: [(signed_out, "/_calls/account/my_name"), (clerk, only_for_admins)],
    leavers: [(leaver, admin.new_call(Server.people.set_disabled(leaver_id, true)))],
  }
}

// Gives the test an example of each call that works.
fn use_the_app(adjuster: TestClient, name: Str) {
  (finished, unfinished) = (open_storm("North of {name}"), open_storm("South of {name}"))
  noted = Report { ..wheat(30), note: name }
  adjuster.send(Server.reports.add(unfinished, at("A1"), noted))
  report_fields(adjuster, unfinished, "B1 wheat 30")
  _ = adjuster.send(Server.reports.change(unfinished, at("A1"), Edit.of(noted, noted)))

  // The test repeats these, and an edit only works again if it leaves the draft as it was.
  for index, crop in Crop.all {
    (square, report) =
      (Square { row: 2 + index / 6, column: 1 + index % 6 }, Report { ..noted, crop })
    adjuster.send(Server.reports.add(unfinished, square, report))
    _ = adjuster.send(Server.reports.change(unfinished, square, Edit.of(report, report)))
  }

  adjuster.send(Server.reports.remove(unfinished, at("B1"), Seen.of(wheat(30))))
  report_as_final(adjuster, finished, "A1 wheat 30")
  (neighbor, neighbor_id) = invited("next-to-{name}")
  report_as_final(neighbor, finished, "B1 wheat 50, F4 wheat 5")
  admin = signed_in("admin")
  pair = admin.send(Server.pairs.across_storms(none)).pairs
      .first_where(it => it.higher.id == neighbor_id)
    else never
  _ = admin.send(Server.pairs.detail(pair.higher.id, pair.lower.id, none))

  // The test only tries these on other users if the admin reads nothing after them.
  (own, next) = (seen_at(admin, finished, "A1"), seen_at(admin, finished, "B1"))
  send_to(admin, pair.lower.id, finished, "B1", saw: next)
  adjuster.send(Server.second_looks.record(finished, at("B1"), noted))
  send_to(admin, neighbor_id, finished, "A1", saw: own)
  admin.send(Server.second_looks.withdraw(finished, at("A1"), own, Seen.of(some(neighbor_id))))
  admin.send(void_call(finished, "F4", neighbor_id))
}
