// The page takes the keys that it has a use for, and leaves the rest to the browser.
import test_tabs { BrowserTab, css, wait }
import ../driver { open_at }
import ../grammar/phrase { clause }
import ../phrasebook/patterns { list }

with test_tabs

fn open_at_list() -> BrowserTab {
  open_at(list(clause("", "bring"), ["pens", "glue", "tape"]).wordings[0])
}

test "holding the down arrow after Check scrolls on to the notes" {
  set_time_limit(120s)
  tab = open_at_list()
  tab.resize(390, 400)
  tab.click("Check")
  tab.key_down("down")
  for _ in 0..8 {
    wait(200ms)
    tab.key_repeat("down")
  }

  tab.key_up("down")
  wait(1s)
  notes = tab.bounding_box(css(".notes"))
  expect notes.y + notes.height <= 400.0
}

test "the shortcut for a browser's settings puts in no comma" {
  tab = open_at_list()
  tab.press_in(css("#gap-0"), "meta+,")
  expect tab.texts(css(".sentence")) == ["Bring pens glue and tape."]
}
