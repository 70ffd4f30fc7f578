// The draft, and what she can do to it before she checks.
import test_tabs { BrowserTab, css, open_tab }
import ../driver {
  filled_out, from_phrasebook, open_afresh, open_draft, store_desk, stored_desk, tap_after,
}

with test_tabs

const nurse: Text = "Our nurse, Mr. Osei will be happy to answer any questions."

fn changed_words(tab: BrowserTab) -> List<Text> { tab.texts(css(".word:has(.changed)")) }

fn first_sentence(tab: BrowserTab) -> Text { tab.texts(css(".line .sentence"))[0] }

test "she picks a topic and sees a whole letter, of which only the six sentences can be changed" {
  (topic, heading) = each(
    ("A trip", "Field trip to"),
    ("An absence", "A recent absence"),
    ("A meeting", "An invitation to"),
  )
  tab = open_afresh()
  tab.click("Proofread")
  tab.click(topic)
  expect tab.is_focused(css("#task"))
  revisions = stored_desk(tab).proofreading?.revisions else []
  expect revisions.size == 6
  expect tab.texts(css(".line .sentence"))
    == revisions.map(revision => revision.as_drafted().text())
  for at, revision in revisions {
    expect tab.texts(css(".line:nth-child({at + 1}) .meaning span")).join("")
      == (revision.attempt.sentence.meaning else "")
  }

  expect tab.texts(css(".date")) == ["March 1, 2027"] and tab.has_text(css(".paper h3"), heading)
  expect tab.has_text(css(".closing"), "Warm regards,")
  expect tab.count(css(".paper button")) == tab.count(css(".line button"))
  expect changed_words(tab) == []
}

test "a tap puts a comma in or takes it out, and shows as a change until it's changed back" {
  tab = open_draft([nurse])
  expect tab.texts(css(".meaning span")) == ["The school has only one nurse."]
  tap_after(tab, 0, "nurse")
  tap_after(tab, 0, "Osei")
  tap_after(tab, 2, "ahead")
  for _ in 0..2 {
    expect first_sentence(tab) == "Our nurse Mr. Osei, will be happy to answer any questions."
    expect changed_words(tab) == ["nurse", "Osei,", "ahead"]
    expect tab.count(css("[aria-description='Changed from the draft']")) == 3
    tab.reload()
    tab.click("Proofread")
  }

  tap_after(tab, 0, "nurse")
  tap_after(tab, 0, "Osei")
  expect first_sentence(tab) == nurse and changed_words(tab) == ["ahead"]
}

test "a gap that's wrong is drawn just like one that's right" {
  tab = open_draft([nurse, "We value your ideas about the school, and hope to see you there."])
  gaps = tab.count(css(".line button"))
  expect tab.count(css(".line button[class='{tab.attribute(css("#draft-0-0"), "class") else ""}']"))
    == gaps
  expect tab.count(css(".is-wrong, .is-right, .written, .sr-only, [aria-description]")) == 0
}

test "each sentence is one stop for Tab, and the keys work in it as on the Letter screen" {
  set_time_limit(120s)
  tab = open_draft([nurse])
  tab.focus(css("#task"))
  for key in ["tab", "right", ",", "right", "right", "space", "tab", ","] { tab.press(key) }
  expect changed_words(tab) == ["nurse", "Osei,", "The,"]
  for _ in 0..5 { tab.press("tab") }
  expect tab.is_focused("Check")
  tab.key_down("enter")
  for _ in 0..3 { tab.key_repeat("enter") }
  expect tab.is_focused(css("#task"))
  expect tab.texts(css("#task")) == ["You caught 0 of 1 error and added 1."]
}

test "on a small phone every screen's name shows, and a finger that's a little off still hits its gap" {
  set_time_limit(120s)
  tab = test_tabs.open_blank_tab()
  tab.add_touch_screen()
  tab.resize(320, 640)
  attempt = from_phrasebook(nurse)
  store_desk(tab, attempt.sentence, draft: filled_out([attempt]))
  tab.visit("/")
  var edge = 0.0
  for label in ["Letter", "Pairs", "My habits", "Office style", "Proofread"] {
    box = tab.bounding_box(label)
    expect box.x >= edge + 8.0 and box.x + box.width <= 320.0 and box.height >= 44.0
    edge = box.x + box.width
  }

  tab.tap("Proofread")
  expect not tab.overflows_horizontally(css("html"))
  target = css("#draft-0-1")
  tab.tap(target)
  box = tab.bounding_box(target)
  for index, offset in [(-5.0, -14.0), (box.width + 5.0, box.height + 7.0)] {
    test_tabs.wait(1s)
    tab.finger_down(target, offset.0, offset.1)
    tab.finger_up()
    expect changed_words(tab) == if index == 0 { [] } else { ["nurse"] }
  }
}

test "two tabs share one draft, and it's counted once" {
  set_time_limit(120s)
  first = open_draft([nurse])
  second = open_tab("/")
  second.click("Proofread")
  tap_after(first, 0, "Osei")
  tap_after(second, 1, "The")
  expect changed_words(first) == ["Osei,", "The,"] and changed_words(second) == ["Osei,", "The,"]
  second.click("Check")
  expect first.texts(css("#task")) == ["You caught 1 of 1 error and added 1."]
  expect not first.is_visible("Check")
  expect stored_desk(first).results.size == 1
    and stored_desk(first).notebook.score(:extra_name).total == 1
}
