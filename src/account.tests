import test_tabs { css, open_tab }
import server/scenarios { anonymous, checkpoint, wait }
import ./helpers/accounts { invited }
import ./helpers/pages { sign_in_by_form }
import ./main { play }

test "signing in takes the right password, which its owner can change" with scenarios, test_tabs {
  play(() => {
    (_, tab) = (invited("ann").0, open_tab("/"))
    sign_in_by_form(tab, "ann", "a-wrong-one")
    expect tab.is_visible("Those details don't match an account.")
    sign_in_by_form(tab, "ann", "a-password")
    tab.visit("/account")
    tab.type("Current password", "a-password")
    tab.type("New password", "another-password")
    tab.click("Change password")
    expect tab.is_visible("Your password has been changed.")
  })
}

test "a visitor is offered a sign-in, and no way to create an account" with scenarios, test_tabs {
  play(() => {
    tab = open_tab("/")
    expect tab.texts(css("button, a")) == ["Sign in", "Forgot your password?"]
    expect tab.is_visible("New to the crew? Ask your supervisor for an invitation.")
  })
}

test "a call to join is refused, and makes no account and sends no mail" with scenarios {
  play(() => {
    (since, code) = (checkpoint(), each(none, some(Text("")), some(Text("123456"))))
    reply = anonymous().post_call(Server.account.join("Bo", "bo@example.com", "a-password", code))
    expect reply.status() == 403 and reply.contains("You need an invitation to join.")
    wait(1m)
    expect since.outgoing_calls("MAIL").is_empty()
    expect anonymous().send(Server.account.sign_in("bo@example.com", "a-password")) fails _
  })
}

test "two people whom an earlier release gave one name can each keep it, or take a free one" {
  var db = State {}
  for id in ["ann", "kay"] { db.names.insert(id, "Ann") }
  give_name(edit db, each("ann", "kay"), "Ann")
  give_name(edit db, "kay", "Ann K.")
  expect give_name(edit db, "kay", "Ann") fails _
}
