// Filling in the forms that several files of scenes use.
import test_tabs { BrowserTab, css, role }

pub fn sign_in_by_form(tab: BrowserTab, name: Str, password: Str) {
  tab.type("Email", "{name}@example.com")
  tab.type("Password", password)
  tab.click("Sign in")
}

pub fn give_reason(tab: BrowserTab, button: Str, reason: Str) {
  tab.click(button)
  tab.type("For the record", reason)
  tab.click(css("dialog .primary"))
}

pub fn enter_fruit(tab: BrowserTab, row: Int, block: Str, day: Str) {
  tab.type("Block {row}", block.first_bytes(4))
  tab.click(role(:option, name: block))
  tab.type("Block {row} picked on", day)
}

pub fn open_correction(tab: BrowserTab) {
  tab.click("More")
  tab.click("Correct its label or fruit")
  tab.type("For the record", "Why.")
}

// Every complaint on the page, whether it's under a field, at a form's end or in a notice.
pub fn messages(tab: BrowserTab) -> List<Text> {
  tab.texts(css(".field-error, .form-error, #notices > *, [data-kind=error]"))
}

// The page has just this complaint, and it's under a field in which a choice is found by typing.
pub fn expect_only_under_search(tab: BrowserTab, message: Text) {
  expect messages(tab) == [message]
  expect tab.texts(css("form div:has([role=combobox]) > .field-error")) == [message]
}
