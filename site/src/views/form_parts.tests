import test_tabs { css }
import ../steps { open_in }

with test_tabs

test "Escape in a source that has no suggestions doesn't throw away the link" {
  tab = open_in("Winter")
  tab.click("Add a link")
  tab.type("What they said (optional)", "They follow the herd.")
  tab.type("Who told us", "Ataata")
  tab.press("escape")
  expect tab.count(css("dialog.form")) == 1
}
