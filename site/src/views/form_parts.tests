import test_tabs { BrowserTab, css }
import ../steps { open_in }

with test_tabs

test "Escape in a source that has no suggestions doesn't throw away the link" {
  tab = open_in("Winter")
  tab.click("Add a link")
  tab.type("What they said (optional)", "They follow the herd.")
  tab.type("Who told us", "Ataata")
  tab.press("escape")
  expect tab.count(css("dialog.form")) == 1
}

// Each row is a button on the wolves' card or the toolbar, and a field of the form that it opens.
const fields = [
  ("Add a living thing", "Name"),
  ("Change Wolves", "Name"),
  ("Add a local name", "Local name"),
  ("Change the name ᐊᒪᕈᖅ amaruq", "Who told us"),
  ("Add a link", "Who told us"),
  ("Change Wolves eat Caribou, from Starter lesson", "What they said (optional)"),
]

fn open_form(button: Str) -> BrowserTab {
  tab = open_in("Winter")
  tab.click("Wolves")
  tab.click(button)
  tab
}

test "Escape keeps what has been typed in a form, and Cancel throws it away" {
  (button, field) = fields[each(0..fields.size)]
  tab = open_form(button)
  tab.type(field, "Ataata")

  // A browser lets a dialog refuse only so many Escapes in a row.
  for _ in 0..4 { tab.press("escape") }
  expect tab.value(field) == "Ataata"
  expect tab.is_visible("Save this, or choose Cancel to throw it away.")
  tab.click("Cancel")
  expect tab.count(css("dialog")) == 0 and tab.is_disabled("Undo")
  tab.reload()
  expect tab.browser_messages().is_empty()
}

test "the browser asks before it leaves a form that has been typed in" {
  (button, field) = fields[each(0..fields.size)]
  tab = open_form(button)
  tab.type(field, "Ataata")
  tab.reload()
  expect tab.browser_messages() == ["Leave site?"]
}

test "a form that hasn't been touched goes without a question" {
  tab = open_form(fields[each(0..fields.size)].0)
  if each(true, false) { tab.press("escape") } else { tab.reload() }
  expect tab.count(css("dialog")) == 0 and tab.browser_messages().is_empty()
}
