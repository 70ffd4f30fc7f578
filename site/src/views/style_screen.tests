import test_tabs { BrowserTab, css }
import ../driver { current_pair, move_on, open_at_list, storage_key, write }

with test_tabs

// What the guide says in one row: whether a comma goes there, the example and the writer's record.
fn guide_row(tab: BrowserTab, label: Str) -> List<Text> {
  at = tab.texts(css(".where")).find(label) else panic("there's no such row")
  [tab.texts(css(".need"))[at], tab.texts(css(".quoted"))[at], tab.texts(css(".record"))[at]]
}

test "the guide gives each rule, an example and the writer's record" {
  tab = open_at_list()
  write(tab, "gap", "Bring pens, glue and tape.")
  tab.click("Check")
  tab.click("Office style")
  expect tab.count(css(".where")) == 24
  expect guide_row(tab, "Between items in a list")
    == ["Yes", "Please pack hats, coats, and boots.", "1 of 1 right"]
  expect guide_row(tab, "The last item in a list")
    == ["Yes", "Please pack hats, coats, and boots.", "0 of 1 right"]
  expect guide_row(tab, "Before a closing “too”")
    == ["Your choice", "Grandparents are welcome(,) too.", "Not seen yet"]
  expect guide_row(tab, "A name that says which")
    == ["No", "Your son Theo was absent.", "Not seen yet"]
  expect tab.count(css(".meant")) == 4 and tab.is_visible("Meaning: The family has two sons.")
}

test "a new list style reaches the guide, the letter and the page's own words" {
  tab = open_at_list()
  write(tab, "gap", "Bring pens, glue, and tape.")
  tab.click("Check")
  tab.click("Office style")
  expect tab.is_visible("It applies to every letter about trips, absences, and meetings.")
  tab.click("Without the serial comma")
  tab.click("Change and forget")
  expect tab.is_visible("It applies to every letter about trips, absences and meetings.")
  expect guide_row(tab, "The last item in a list")
    == ["No", "Please pack hats, coats and boots.", "Not seen yet"]
  tab.click("Letter")
  expect tab.texts(css(".written")) == ["Bring pens, glue and tape."]
  expect tab.texts(css("#task")) == ["Letter 1 · Sentence 2 of 6"]
}

test "a sentence that's half done when the style changes is marked in the new style" {
  tab = open_at_list()
  write(tab, "gap", "Bring pens, glue, and tape.")
  tab.click("Office style")
  tab.click("Without the serial comma")
  tab.click("Letter")
  tab.click("Check")
  expect tab.texts(css(".word:has(.struck)")) == ["glue,"]
}

test "starting over asks first" {
  tab = open_at_list()
  tab.click("Check")
  tab.click("Office style")
  tab.click("Start over")
  tab.press("escape")
  expect guide_row(tab, "Between items in a list")[2] == "0 of 1 right"
  tab.click("Start over")
  tab.click("Erase it all")
  tab.click("With the serial comma")
  expect tab.texts(css("#task")) == ["Letter 1 · Sentence 1 of 6"]
  tab.click("Office style")
  expect tab.texts(css(".record")).all(text => text == "Not seen yet")
}

// She leaves the last comma out of three lists, and the first is still on the Letter screen.
fn open_with_list_habit() -> BrowserTab {
  tab = open_at_list()
  write(tab, "gap", "Bring pens, glue and tape.")
  tab.click("Check")
  tab.click("Pairs")
  tab.click("Lists")
  for _ in 0..2 {
    twins = current_pair(tab)
    write(tab, "top", twins.top.sentence.text(:no_serial_comma))
    write(tab, "bottom", twins.bottom.sentence.text(:no_serial_comma))
    tab.click("Check")
    move_on(tab)
  }

  tab.click("Office style")
  tab
}

test "changing the style asks before it forgets how she ends lists, and a no changes nothing" {
  set_time_limit(120s)
  tab = open_with_list_habit()
  saved = tab.stored(:local, storage_key)
  tab.click("Without the serial comma")
  expect tab.stored(:local, storage_key) == saved
  expect tab.is_visible(
    "This forgets your record for the last item in a list (0 of 3 right) and all that the page has learned about the rule “I don’t end lists the way the office does.” Changing back won’t restore them."
  )
  if each(true, false) { tab.click("Cancel") } else { tab.press("escape") }
  for _ in 0..2 {
    expect tab.stored(:local, storage_key) == saved
    expect guide_row(tab, "The last item in a list")
      == ["Yes", "Please pack hats, coats, and boots.", "0 of 3 right"]
    tab.click("My habits 1")
    expect tab.texts(css(".habit h3")) == ["I don’t end lists the way the office does."]
    tab.click("Letter")
    expect tab.texts(css("#result")) == ["1 thing to fix"]
    tab.reload()
    tab.click("Office style")
  }

  tab.click("Without the serial comma")
  tab.click("Change and forget")
  expect guide_row(tab, "The last item in a list")
    == ["No", "Please pack hats, coats and boots.", "Not seen yet"]
  expect tab.is_visible("My habits")
  tab.click("With the serial comma")
  expect guide_row(tab, "The last item in a list")[0] == "Yes"
}

test "tapping the style that's already chosen asks nothing and forgets nothing" {
  set_time_limit(120s)
  tab = open_with_list_habit()
  saved = tab.stored(:local, storage_key)
  tab.click("With the serial comma")
  expect not tab.is_visible("Change and forget") and tab.stored(:local, storage_key) == saved
}

test "a late yes doesn't erase a record that another tab has begun in the new style" {
  set_time_limit(120s)
  tab = open_with_list_habit()
  tab.click("Without the serial comma")
  other = test_tabs.open_tab("/")
  for control in [
    "Office style",
    "Without the serial comma",
    "Change and forget",
    "Pairs",
    "Check",
  ] {
    other.click(control)
  }

  tab.click("Change and forget")
  expect guide_row(tab, "The last item in a list")
    == ["No", "Please pack hats, coats and boots.", "1 of 1 right"]
}

test "a question is withdrawn if another tab starts over" {
  set_time_limit(120s)
  tab = open_with_list_habit()
  tab.click(each("Without the serial comma", "Start over"))
  other = test_tabs.open_tab("/")
  for control in ["Office style", "Start over", "Erase it all"] { other.click(control) }
  expect tab.count(css(".welcome")) == 1
  other.click("With the serial comma")
  expect not tab.is_visible("Change and forget") and not tab.is_visible("Erase it all")
  tab.click("Without the serial comma")
  expect guide_row(tab, "The last item in a list")[0] == "No"
}
