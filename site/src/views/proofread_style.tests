// How a draft gets on with the rest of the desk: the list style, her other work and starting over.
import test_tabs { BrowserTab, css }
import ../driver { open_at_list, open_draft, record_rows, storage_key, stored_desk, tap_after }
import ../grammar/role { ListStyle }

with test_tabs

fn illnesses(ending: Str) -> Text {
  "Good reasons to stay home include a fever, a rash{ending} a bad cough."
}

const other_error: Text = "If you are unable to attend we will send the notes home."

fn choose(tab: BrowserTab, controls: [Str]) {
  tab.click("Office style")
  for control in controls { tab.click(control) }
  tab.click("Proofread")
}

// The office's style and its ending, and then the other style and its ending.
fn either_office() -> (ListStyle, Text, ListStyle, Text) {
  each(
    (ListStyle.serial_comma, ", and", ListStyle.no_serial_comma, " and"),
    (ListStyle.no_serial_comma, " and", ListStyle.serial_comma, ", and"),
  )
}

test "a right list ending stays right in the new style, and her change there is undone" {
  set_time_limit(120s)
  (style, ending, new_style, new_ending) = either_office()
  tab = open_draft([illnesses(ending), other_error], style: style)
  tap_after(tab, 1, "attend")
  tap_after(tab, 0, "rash")
  choose(tab, [new_style.label])
  expect tab.texts(css(".line .sentence"))[0] == illnesses(new_ending)
  expect tab.texts(css(".word:has(.changed)")) == ["attend,"]
  tab.click("Check")
  expect tab.texts(css("#task")) == ["You caught 1 of 1 error and added none."]
  expect tab.texts(css(".written"))[0] == illnesses(new_ending)
  expect record_rows(tab) == ["After an opening clause: 1 of 1 right"]
}

test "a wrong list ending stays wrong, and is explained and mended in the new style" {
  set_time_limit(120s)
  (style, ending, new_style, new_ending) = either_office()
  tab = open_draft([illnesses(new_ending), other_error], style: style)
  tap_after(tab, 1, "attend")
  if each(true, false) { tap_after(tab, 0, "rash") }
  choose(tab, [new_style.label])
  expect tab.texts(css(".line .sentence"))[0] == illnesses(ending)
  expect tab.texts(css(".word:has(.changed)")) == ["attend,"]
  tab.click("Check")
  expect tab.texts(css("#task")) == ["You caught 1 of 2 errors and added none."]
  expect tab.texts(css(".notes p"))[0].starts_with(
    if new_style == :serial_comma {
      "Your office puts a comma"
    } else {
      "Your office puts no comma"
    }
  )
  expect tab.texts(css(".written"))[0] == illnesses(new_ending)
}

test "a checked draft is put away only once she agrees to the change, and its result stands" {
  set_time_limit(120s)
  tab = open_draft([illnesses(" and")])
  tab.click("Check")
  choose(tab, ["Without the serial comma", "Cancel"])
  expect tab.texts(css("#task")) == ["You caught 0 of 1 error and added none."]
  choose(tab, ["Without the serial comma", "Change and forget"])
  expect tab.texts(css("#task")) == ["Proofread a teacher’s draft"]
  expect tab.texts(css(".results tbody td")) == ["March 1, 2027", "A meeting", "0 of 1", "0"]
  expect record_rows(tab) == []
}

test "work that was saved before there were drafts loads, and proofreading doesn't disturb it" {
  set_time_limit(120s)
  tab = open_at_list()
  expect not (tab.stored(:local, storage_key) else "").contains("proofreading")
  for control in ["Comma between “pens” and “glue”", "Pairs", "Names"] { tab.click(control) }
  tab.click(css("#top-1"))
  before = stored_desk(tab)
  tab.click("Proofread")
  tab.click("A trip")
  tab.click(css("#draft-0-0"))
  tab.click("Check")
  tab.click("A meeting")
  expect stored_desk(tab).letter == before.letter and stored_desk(tab).round == before.round
  tab.click("Letter")
  expect tab.texts(css(".sentence")) == ["Bring pens, glue and tape."]
}

test "starting over clears the draft and the results" {
  set_time_limit(120s)
  tab = open_draft([other_error])
  tab.click("Check")
  tab.click("A trip")
  expect tab.count(css(".results")) == 1
  for control in ["Office style", "Start over", "Erase it all"] { tab.click(control) }
  expect tab.stored_keys(:local) == []
  tab.click("With the serial comma")
  tab.click("Proofread")
  expect tab.texts(css("#task")) == ["Proofread a teacher’s draft"]
  expect tab.count(css(".results")) == 0
}
