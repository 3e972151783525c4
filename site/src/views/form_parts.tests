import test_tabs { BrowserTab, css }
import ../steps { open_in, problem, stored_text }

with test_tabs

test "Escape in a source that has no suggestions doesn't throw away the link" {
  tab = open_in("Winter")
  tab.click("Add a link")
  tab.type("What they said (optional)", "They follow the herd.")
  tab.type("Who told us", "Ataata")
  tab.press("escape")
  expect tab.count(css("dialog.form")) == 1
}

// Each row is a button on the wolves' card or the toolbar, and a field of the form that it opens.
const fields = [
  ("Add a living thing", "Name"),
  ("Change Wolves", "Name"),
  ("Add a local name", "Local name"),
  ("Change the name ᐊᒪᕈᖅ amaruq", "Who told us"),
  ("Add a link", "Who told us"),
  ("Change Wolves eat Caribou, from Starter lesson", "What they said (optional)"),
]

fn open_form(button: Str) -> BrowserTab {
  tab = open_in("Winter")
  tab.click("Wolves")
  tab.click(button)
  tab
}

test "Escape keeps what has been typed in a form, and Cancel throws it away" {
  (button, field) = fields[each(0..fields.size)]
  tab = open_form(button)
  tab.type(field, "Ataata")

  // A browser lets a dialog refuse only so many Escapes in a row.
  for _ in 0..4 { tab.press("escape") }
  expect tab.value(field) == "Ataata"
  expect tab.is_visible("Save this, or choose Cancel to throw it away.")
  tab.click("Cancel")
  expect tab.count(css("dialog")) == 0 and tab.is_disabled("Undo")
  tab.reload()
  expect tab.browser_messages().is_empty()
}

test "the browser asks before it leaves a form that has been typed in" {
  (button, field) = fields[each(0..fields.size)]
  tab = open_form(button)
  tab.type(field, "Ataata")
  tab.reload()
  expect tab.browser_messages() == ["Leave site?"]
}

test "a form that hasn't been touched goes without a question" {
  tab = open_form(fields[each(0..fields.size)].0)
  if each(true, false) { tab.press("escape") } else { tab.reload() }
  expect tab.count(css("dialog")) == 0 and tab.browser_messages().is_empty()
}

// These are spaces, zero-width spaces and joiners, a byte order mark, a soft hyphen, a direction
// mark and a variation selector.
const unseen = " \u{a0}\u{3000}\u{200b}\u{200c}\u{200d}\u{2060}\u{feff}\u{ad}\u{200e}\u{fe0f}"

test "each name and source is refused if none of it can be seen, and is otherwise kept whole" {
  set_time_limit(120s)
  (button, field, refusal) = each(
    ("Change Wolves", "Name", "Give it a name."),
    ("Change the name ᐊᒪᕈᖅ amaruq", "Local name", "Type the name."),
    ("Change the name ᐊᒪᕈᖅ amaruq", "Who told us", "Say who told you this name."),
    (
      "Change Wolves eat Caribou, from Starter lesson",
      "Who told us",
      "Say who told you, or which lesson it's from.",
    ),
  )
  tab = open_form(button)
  for blank in unseen.chars.list().map(c => "{c}") + [unseen] {
    tab.type(field, blank)
    tab.click("Save")
    expect (blank, problem(tab)) == (blank, [refusal])
  }

  // An accent takes no room of its own, but it can be seen.
  typed = "{unseen}{each("ᖅ", "\u{301}")}{unseen}"
  tab.type(field, typed)
  tab.click("Save")
  expect stored_text(tab).contains("\"{typed}\"")
}
