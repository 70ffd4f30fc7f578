// The page takes the keys that it has a use for, and leaves the rest to the browser.
import test_tabs { BrowserTab, css, wait }
import ../driver { open_at_list, stored_desk }

with test_tabs

test "holding the down arrow after Check scrolls on to the notes" {
  set_time_limit(120s)
  tab = open_at_list()
  tab.resize(390, 400)
  tab.click("Check")
  tab.key_down("down")
  for _ in 0..8 {
    wait(200ms)
    tab.key_repeat("down")
  }

  tab.key_up("down")
  wait(1s)
  notes = tab.bounding_box(css(".notes"))
  expect notes.y + notes.height <= 400.0
}

test "the shortcut for a browser's settings puts in no comma" {
  tab = open_at_list()
  tab.press_in(css("#gap-0"), "meta+,")
  expect tab.texts(css(".sentence")) == ["Bring pens glue and tape."]
}

// Goes to one of the screens, and gives the names of the first controls that Tab reaches there.
fn visit_some_screen(tab: BrowserTab) -> List<Text> {
  routes: List<(List<Text>, Int)> = [
    ([], 5),
    (["Check"], 6),
    (["Pairs"], 9),
    (["Pairs", "Lists"], 4),
    (["Pairs", "Lists", "Check"], 2),
    (["Office style"], 3),
  ]
  (controls, count) = routes[each(0..routes.size)]
  for control in controls { tab.click(control) }
  tab.focus(css("#task"))
  var stops = List<Text>()
  for _ in 0..count {
    tab.press("tab")
    stops.push(focused(tab))
  }

  tab.focus(css("#task"))
  stops
}

fn focused(tab: BrowserTab) -> Text { tab.name_of(css(":focus")) }

test "a held Tab goes wherever a pressed one does" {
  set_time_limit(120s)
  tab = open_at_list()
  for at, stop in visit_some_screen(tab) {
    if at == 0 { tab.key_down("tab") } else { tab.key_repeat("tab") }
    expect focused(tab) == stop
  }
}

test "no control acts on a key that's pressed with Ctrl or Cmd" {
  set_time_limit(120s)
  tab = open_at_list()
  for stop in visit_some_screen(tab) {
    tab.press("tab")
    before = stored_desk(tab)
    for key in [",", "right", "end"] {
      for modifier in ["ctrl", "meta"] {
        tab.press("{modifier}+{key}")
        expect focused(tab) == stop and stored_desk(tab) == before
      }
    }
  }
}

test "a held Enter checks the sentence, and doesn't skip its notes" {
  tab = open_at_list()
  tab.focus("Check")
  tab.key_down("enter")
  for _ in 0..5 {
    wait(300ms)
    tab.key_repeat("enter")
  }

  expect tab.texts(css("#result")) == ["2 things to fix"]
}
