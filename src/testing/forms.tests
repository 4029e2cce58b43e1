// Filling in the forms that several files of scenes use.
import test_tabs { BrowserTab, css, role }

pub fn sign_in_by_form(tab: BrowserTab, name: Str, password: Str) {
  tab.type("Email", "{name}@example.com")
  tab.type("Password", password)
  tab.click("Sign in")
}

pub fn give_reason(tab: BrowserTab, button: Str, reason: Str) {
  tab.click(button)
  tab.type("For the record", reason)
  tab.click(css("dialog .primary"))
}

pub fn enter_fruit(tab: BrowserTab, row: Int, block: Str, day: Str) {
  tab.type("Block {row}", block.first_bytes(4))
  tab.click(role(:option, name: block))
  tab.type("Block {row} picked on", day)
}

pub fn open_correction(tab: BrowserTab) {
  tab.click("More")
  tab.click("Correct its label or fruit")
  tab.type("For the record", "Why.")
}
