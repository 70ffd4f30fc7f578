// No claim says what a view draws, so these tests read a list back from every screen. Each runs in
// both styles, so a screen that's stuck in either one fails.
import test_tabs { BrowserTab, css }
import ../driver { current_pair, current_sentence, move_on, open_at_list, write }
import ../grammar/role { ListStyle }

with test_tabs

data Office {
  style: ListStyle,
  other_style: ListStyle,
  ending: Text,
  other_ending: Text,
  right_note: Text,
  wrong_note: Text,
  reason: Text,
}

const offices: List<Office> = [
  Office {
    style: :serial_comma,
    other_style: :no_serial_comma,
    ending: ", and",
    other_ending: " and",
    right_note: "Right: a comma",
    wrong_note: "This needs a comma",
    reason: "Your office puts a comma before the “and” that ends a list of three or more.",
  },
  Office {
    style: :no_serial_comma,
    other_style: :serial_comma,
    ending: " and",
    other_ending: ", and",
    right_note: "Right: no comma",
    wrong_note: "This takes no comma",
    reason: "Your office puts no comma before the “and” that ends a list.",
  },
]

fn check_pair_in(tab: BrowserTab, style: ListStyle) {
  twins = current_pair(tab)
  write(tab, "top", twins.top.sentence.text(style))
  write(tab, "bottom", twins.bottom.sentence.text(style))
  tab.click("Check")
}

fn play_lists_in(tab: BrowserTab, style: ListStyle) {
  tab.click("Pairs")
  tab.click("Lists")
  for _ in 0..3 {
    check_pair_in(tab, style)
    move_on(tab)
  }
}

fn expect_card_for_lists(tab: BrowserTab, office: Office) {
  expect tab.texts(css(".habit h3")) == ["I don’t end lists the way the office does."]
  expect tab.texts(css(".better"))
    == ["A better rule: Your office writes “hats, coats{office.ending} boots.”"]
}

// The quoted slips each show a comma that's missing, or one that's struck out.
fn expect_three_slips(tab: BrowserTab, office: Office) {
  expect (tab.count(css(".quoted .absent")), tab.count(css(".quoted .extra")))
    == if office.style == :serial_comma { (3, 0) } else { (0, 3) }
}

test "a sentence is marked, explained and copied out in the office's style" {
  (office, is_right) = (offices[each(0, 1)], each(true, false))
  tab = open_at_list(style: office.style)
  write(
    tab,
    "gap",
    "Bring pens, glue{if is_right { office.ending } else { office.other_ending }} tape.",
  )
  tab.click("Check")
  expect tab.texts(css("#result")) == [if is_right { "All correct" } else { "1 thing to fix" }]
  expect tab.count(css(".gap.is-wrong")) == if is_right { 0 } else { 1 }
  expect tab.texts(css(".sheet .sr-only"))
    == ["Correctly written: Bring pens, glue{office.ending} tape."]
  expect tab.texts(css(".notes b"))[2]
    == if is_right { office.right_note } else { office.wrong_note }
  expect tab.texts(css(".notes p"))[2] == office.reason
  expect tab.texts(css(".written")) == ["Bring pens, glue{office.ending} tape."]
  if office.style == :serial_comma {
    tab.click("Comma after “glue”")
    expect tab.has_text(test_tabs.role(:dialog), office.reason)
  }
}

test "a round of pairs is marked, explained and counted in the office's style" {
  (office, is_right) = (offices[each(0, 1)], each(true, false))
  tab = open_at_list(style: office.style)
  tab.click("Pairs")
  tab.click("Lists")
  for _ in 0..3 {
    check_pair_in(tab, if is_right { office.style } else { office.other_style })
    expect tab.texts(css("#result")) == [if is_right { "All correct" } else { "1 thing to fix" }]
    expect tab.count(css(".gap.is-wrong")) == if is_right { 0 } else { 1 }
    expect tab.texts(css(".notes .is-wrong b")) == if is_right { [] } else { [office.wrong_note] }
    expect tab.is_visible(office.reason)
    move_on(tab)
  }

  expect tab.texts(css("#task")) == ["You got {if is_right { 3 } else { 0 }} of 3 pairs right."]
}

test "a habit's card is in the office's style, in each of the four places where it's shown" {
  office = offices[each(0, 1)]
  tab = open_at_list(style: office.style)
  play_lists_in(tab, office.other_style)
  expect_card_for_lists(tab, office)

  tab.click("My habits 1")
  expect_card_for_lists(tab, office)
  expect_three_slips(tab, office)

  tab.click("Letter")
  for number in 1..=6 {
    write(tab, "gap", current_sentence(tab).text(office.other_style))
    tab.click("Check")
    if number == 1 {
      expect_card_for_lists(tab, office)
      expect_three_slips(tab, office)
    }

    move_on(tab)
  }

  expect tab.is_visible("Ready to send")
  expect_card_for_lists(tab, office)
}

test "an old slip is quoted in today's style" {
  (earlier, today) = each((offices[0], offices[1]), (offices[1], offices[0]))
  tab = open_at_list(style: earlier.style)
  write(tab, "gap", "Bring, pens, glue{earlier.ending} tape.")
  tab.click("Check")
  tab.click("Office style")
  tab.click(today.style.label)
  tab.click("Change and forget")
  tab.click("My habits")
  expect tab.texts(css(".quoted")) == ["Bring, pens, glue{today.ending} tape."]
  expect tab.count(css(".quoted mark")) == 1
}

test "the guide shows which style is chosen, and files the last comma of a list under it" {
  office = offices[each(0, 1)]
  tab = open_at_list(style: office.style)
  tab.click("Office style")
  expect tab.texts(css(".styles [aria-pressed=true] .example"))
    == ["Hats, coats{office.ending} boots"]
  required = if office.style == :serial_comma { 11 } else { 10 }
  expect tab.texts(css(".need"))
    == List<Text>.filled(required, "Yes")
      + List<Text>.filled(4, "Your choice")
      + List<Text>.filled(20 - required, "No")
}
