import test_tabs { open_tab }
import server/scenarios
import ./main { play }
import ./testing/accounts { invited, signed_in }
import ./testing/forms { sign_in_by_form }

test "signing in takes the right password, which its owner can change" with scenarios, test_tabs {
  play(() => {
    (_, tab) = (invited("ann", :grower), open_tab("/"))
    sign_in_by_form(tab, "ann", "a-wrong-one")
    expect tab.is_visible("Those details don't match an account.")
    sign_in_by_form(tab, "ann", "a-password")
    tab.visit("/account")
    tab.type("Current password", "a-password")
    tab.type("New password", "another-password")
    tab.click("Change password")
    expect tab.is_visible("Your password has been changed.")
  })
}

test "only an officer can change their own name" with scenarios, test_tabs {
  play(() => {
    tab = signed_in("officer").open_tab("/account")
    tab.type("Your name", "Olive Ngata")
    tab.click("Save name")
    expect tab.has_text("Account menu", "Olive Ngata")
    expect invited("pat", :packer).0
        .send(Server.account.rename(Edit<Name>.of("pat", "Olive"))) fails e
      and e.kind is :forbidden
  })
}
