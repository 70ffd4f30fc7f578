// A date with both its weekday and its year, on the Letter screen and in a draft.
import test_tabs { BrowserTab, css, role }
import ../driver { from_phrasebook, gap, open_at, open_draft, record_rows, tap_after, write }

with test_tabs

const in_middle: Text =
  "We have set aside Friday, January 29, 2027, for a trip to Willow Creek Farm."

const at_end: Text = "Theo was absent on Monday, December 28, 2026."

fn open_letter(text: Str) -> BrowserTab { open_at(from_phrasebook(text).sentence) }

fn check_as(text: Str) -> BrowserTab {
  tab = open_letter(text)
  write(tab, "gap", text)
  tab.click("Check")
  tab
}

test "a full date that's right has two notes and two points, and each of its commas is explained" {
  set_time_limit(120s)
  tab = check_as(in_middle)
  expect tab.texts(css("#result")) == ["All correct"]
  expect tab.texts(css(".notes b")) == ["Right: a comma", "Right: a pair of commas"]
  expect tab.texts(css(".notes small")) == ["After the weekday", "The year in a full date"]
  for word in ["Friday", "29", "2027"] {
    tab.click("Comma after “{word}”")
    why = if word == "Friday" {
      "two names for the same day"
    } else {
      "the year is set off on both sides"
    }

    expect tab.has_text(role(:dialog), why)
    tab.press("escape")
  }

  expect record_rows(tab)
    == ["After the weekday: 1 of 1 right", "The year in a full date: 1 of 1 right"]
}

test "a year that isn't closed is one thing to fix, and leaves the weekday right" {
  set_time_limit(120s)
  tab = check_as(in_middle.replace("2027,", "2027"))
  expect tab.texts(css("#result")) == ["1 thing to fix"]
  expect tab.texts(css(".written")) == [in_middle]
  expect record_rows(tab)
    == ["After the weekday: 1 of 1 right", "The year in a full date: 0 of 1 right"]
}

test "commas before the weekday and after the month are wrong, and leave the date's own right" {
  set_time_limit(120s)
  tab = check_as("We have set aside, Friday, January, 29, 2027, for a trip to Willow Creek Farm.")
  expect tab.texts(css("#result")) == ["2 things to fix"]
  expect tab.texts(css(".word:has(.struck)")) == ["aside,", "January,"]
  expect tab.texts(css(".written")) == [in_middle]
  expect record_rows(tab)
    == ["After the weekday: 1 of 1 right", "The year in a full date: 1 of 1 right"]
}

test "a year that ends the sentence has no gap after it, and the period closes it" {
  tab = open_letter(at_end)
  expect tab.texts(css(".date")) == ["January 9, 2027"]
  expect tab.is_visible(gap("28", "2026")) and tab.count(css(".sentence button")) == 7
  expect tab.texts(css(".word:not(:has(.gap))")) == ["2026."]
  write(tab, "gap", at_end)
  tab.click("Check")
  expect tab.texts(css("#result")) == ["All correct"]
  expect tab.texts(css(".notes b")) == ["Right: a comma", "Right: a comma"]
  why = "A comma goes between the day and the year. The year ends the sentence, so the period closes it."
  expect tab.texts(css(".notes p"))[1] == why
  tab.click("Comma after “28”")
  expect tab.has_text(role(:dialog), why)
}

test "a bare full date gives a mark at each place, and the card quotes each slip by itself" {
  tab = check_as(at_end.replace(",", ""))
  expect tab.texts(css("#result")) == ["2 things to fix"]
  tab.click("My habits")
  expect tab.texts(css(".habit h3, .marks li")) == [
    "I write dates without commas.",
    "After the weekday: 1 mark",
    "The year in a full date: 1 mark",
  ]
  expect tab.texts(css(".quoted")) == [
    "Theo was absent on Monday December 28, 2026.",
    "Theo was absent on Monday, December 28 2026.",
  ]
  expect tab.has_text(css(".better"), "the period closes the year")
}

test "closing a draft's year is caught, and says nothing about the weekday that she left alone" {
  set_time_limit(120s)
  tab = open_draft([in_middle.replace("2027,", "2027")])
  tap_after(tab, 0, "2027")
  tab.click("Check")
  expect tab.texts(css("#task")) == ["You caught 1 of 1 error and added none."]
  expect record_rows(tab) == ["The year in a full date: 1 of 1 right"]
}

test "taking out the comma after a draft's weekday is a new error" {
  set_time_limit(120s)
  tab = open_draft([at_end])
  tap_after(tab, 0, "Monday")
  tab.click("Check")
  expect tab.texts(css("#task")) == ["The draft had no errors, and you added 1."]
  expect tab.texts(css(".notes b")) == ["New error: This needs a comma"]
  expect record_rows(tab) == ["After the weekday: 0 of 1 right"]
}
