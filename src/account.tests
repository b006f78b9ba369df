import test_tabs { css, open_tab }
import server/scenarios { anonymous, checkpoint }
import ./main { play }
import ./people
import ./sessions { invited, sign_in_by_form, signed_in }

test "signing in takes the right password, which its owner can change" with scenarios, test_tabs {
  play(() => {
    (_, tab) = (invited("ann"), open_tab("/"))
    sign_in_by_form(tab, "ann", "a-wrong-one")
    expect tab.is_visible("Those details don't match an account.")
    sign_in_by_form(tab, "ann", "a-password")
    tab.visit("/account")
    tab.type("Current password", "a-password")
    tab.type("New password", "another-password")
    tab.click("Change password")
    expect tab.is_visible("Your password has been changed.")
  })
}

test "a visitor can sign in or ask for a link, and can't create an account"
    with scenarios, test_tabs {
  play(() => {
    tab = open_tab("/")
    expect tab.texts(css("button, a")) == ["Sign in", "Forgot your password?"]
    expect tab.is_visible("No account? Ask the registrar to invite you.")
  })
}

test "a call to join is forbidden, sends no mail and adds nobody" with scenarios {
  play(() => {
    (since, code) = (checkpoint(), each(none, some("123456")))
    expect anonymous()
        .send(Server.account.join("Ann", "ann@example.com", "a-password", code)) fails e
      and e.kind is :forbidden
      and e.message == "You need an invitation to join."
    scenarios.wait(1m)
    expect since.outgoing_calls("MAIL ann@example.com").is_empty()
    expect signed_in("admin").send(Server.people.list()).map(it => it.name) == ["Admin"]
    expect anonymous().send(Server.account.sign_in("ann@example.com", "a-password")) fails _
  })
}
