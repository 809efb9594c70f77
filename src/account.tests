import test_tabs { open_tab }
import server/scenarios { anonymous, becomes_true, checkpoint }
import ./main { play }
import ./reset
import ./scenes { joined, sign_in_by_form, signed_in }

test "signing in takes the right password, which its owner can change" with scenarios, test_tabs {
  play(() => {
    (_, tab) = (joined("ann"), open_tab("/"))
    sign_in_by_form(tab, "ann", "a-wrong-one")
    expect tab.is_visible("Those details don't match an account.")
    sign_in_by_form(tab, "ann", "a-password")
    tab.visit("/account")
    tab.type("Current password", "a-password")
    tab.type("New password", "another-password")
    tab.click("Change password")
    expect tab.is_visible("Your password has been changed.")
  })
}

test "someone who wasn't invited can't get an account" with scenarios {
  play(() => {
    since = checkpoint()
    anonymous().send(Server.reset.send_link("mal@example.com"))
    expect not becomes_true(20s, () => not since.outgoing_calls("MAIL").is_empty())
    expect anonymous().send(Server.reset.set_password("a-guess", "a-password")) fails _
    expect anonymous().send(Server.account.sign_in("mal@example.com", "a-password")) fails _
  })
}

test "the first admin gives their real name" with scenarios, test_tabs {
  play(() => {
    admin = signed_in("admin")
    tab = admin.open_tab("/account")
    tab.type("Your name", "Ines")
    tab.click("Save name")
    expect admin.send(Server.account.my_name()) == "Ines"
  })
}
