import test_tabs { BrowserTab, css, wait }
import ../driver { open_draft, right_sentences, stored_desk, tap_after }

with test_tabs

fn rows(tab: BrowserTab) -> List<Text> {
  tab.texts(css(".results tbody td")).chunks(4).map(cells => cells.join(" | "))
}

test "a result is listed with its topic and the day that she checked it, and outlasts a reload" {
  set_time_limit(120s)
  tab = open_draft([
    "If you are unable to attend we will send the notes home.",
    "We value your ideas about the school, and hope to see you there.",
    "Our nurse Mr. Osei will be happy to answer any questions.",
  ])
  expect tab.count(css(".results")) == 0
  expect tab.texts(css(".date")) == ["February 26, 2027"]
  tap_after(tab, 0, "attend")
  tap_after(tab, 1, "school")
  tap_after(tab, 3, "The")
  tab.click("Check")
  expect tab.texts(css("#task")) == ["You caught 2 of 3 errors and added 1."]
  expect rows(tab) == ["March 1, 2027 | A meeting | 2 of 3 | 1"]
  tab.reload()
  tab.click("Proofread")
  tab.click("A trip")
  expect rows(tab) == ["March 1, 2027 | A meeting | 2 of 3 | 1"]
}

test "the list has her latest ten, newest first, and her letter is still at its first sentence" {
  set_time_limit(120s)
  tab = open_draft([right_sentences[0]])
  tab.click("Check")
  var expected: List<Text> = ["March 1, 2027 | A meeting | No errors | 0"]
  for day in 2..=12 {
    expect rows(tab) == expected[..min(expected.size, 10)]
    topic = ["A trip", "An absence", "A meeting"][day % 3]
    tab.click(topic)
    wait(24h)
    tab.click("Check")
    missed = tab.count(css(".notes li"))
    caught: Text = if missed == 0 { "No errors" } else { "0 of {missed}" }
    expected.insert(0, "March {day}, 2027 | {topic} | {caught} | 0")
  }

  expect rows(tab) == expected[..10]
  tab.click("Letter")
  expect tab.texts(css("#task")) == ["Letter 1 · Sentence 1 of 6"]
}

test "on a phone, Check and a new draft each bring their heading into view" {
  set_time_limit(120s)
  tab = open_draft(["Our nurse Mr. Osei will be happy to answer any questions."])
  tab.resize(320, 640)
  for control in ["Check", "An absence"] {
    tab.double_click(control)
    wait(1s)
    expect 0.0 <= tab.bounding_box(css("#task")).y <= 560.0
    expect tab.is_visible("Check") == (control != "Check") and tab.count(css(".changed")) == 0
    expect not tab.overflows_horizontally(css("html"))
  }

  expect stored_desk(tab).results.size == 1
}
