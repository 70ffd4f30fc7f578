import test_tabs { BrowserTab, css }
import ../driver { answer_pair_well, current_pair, move_on, open_afresh, write }
import ../phrasebook/meanings { calls_for_commas }

with test_tabs

fn open_round(title: Str) -> BrowserTab {
  tab = open_afresh()
  tab.click("Pairs")
  tab.click(title)
  tab
}

test "a pair with the same words comes with two meanings, and only one takes commas" {
  tab = open_round("Clauses with “who”")
  sentences = tab.texts(css(".sentence"))
  expect sentences.size == 2 and sentences[0] == sentences[1]
  twins = current_pair(tab)
  expect tab.texts(css(".meaning span"))
    == [twins.top.sentence.meaning else "", twins.bottom.sentence.meaning else ""]
  answer_pair_well(tab)
  expect tab.texts(css("#result")) == ["All correct"]
  expect tab.texts(css(".notes b")).sorted() == ["Right: a pair of commas", "Right: no comma"]
}

test "a writer who goes by the meanings on the screen is right, and still sees them afterward" {
  tab = open_round(each("Clauses with “who”", "“Which” and “that”", "Names"))
  for _ in 0..3 {
    (twins, meanings) = (current_pair(tab), tab.texts(css(".meaning span")))
    for at, sentence in [twins.top.sentence, twins.bottom.sentence] {
      if calls_for_commas(meanings[at]) {
        write(tab, ["top", "bottom"][at], sentence.phrases.map(phrase => phrase.text()).join(", "))
      }
    }

    tab.click("Check")
    expect tab.texts(css("#result")) == ["All correct"]
    expect tab.texts(css(".meaning span")) == meanings
    move_on(tab)
  }
}

test "a tap changes only its own sentence, and a mistake in either one counts" {
  tab = open_round("Before “that”")
  position = each("top", "bottom")
  tab.click(css("#{position}-0"))
  expect tab.texts(css(".sentence")).map(text => text.contains(","))
    == [position == "top", position == "bottom"]
  tab.click("Check")
  expect tab.texts(css("#result")) == ["2 things to fix"]
}

test "each sentence of a checked pair has its own marks and its own note" {
  tab = open_round("Before “and”")
  twins = current_pair(tab)
  tab.click("Check")
  expect tab.texts(css(".sentence"))
    == [twins.top.sentence.text(:serial_comma), twins.bottom.sentence.text(:serial_comma)]
  notes = tab.texts(css(".notes b"))
  for at, text in tab.texts(css(".sentence")) {
    expect notes[at] == if text.contains(",") { "This needs a comma" } else { "Right: no comma" }
  }
}

test "a round counts its right pairs, and can be played again" {
  tab = open_round("Dates")
  first_pair = tab.texts(css(".sentence"))
  answer_pair_well(tab)
  move_on(tab)
  tab.click("Check")
  move_on(tab)
  expect tab.texts(css("#task")) == ["Dates · Pair 3 of 3"]
  answer_pair_well(tab)
  tab.click("Finish the round")
  expect tab.texts(css("#task")) == ["You got 2 of 3 pairs right."]
  tab.click("Three more")
  expect tab.texts(css("#task")) == ["Dates · Pair 1 of 3"]
  expect tab.texts(css(".sentence")) != first_pair
}

test "a round waits while the writer goes back to her letter" {
  tab = open_round("Lists")
  tab.click(css("#top-1"))
  half_done = tab.texts(css(".sentence"))
  tab.click("Letter")
  expect not tab.texts(css(".sentence"))[0].contains(",")
  tab.reload()
  tab.click("Pairs")
  expect tab.texts(css(".sentence")) == half_done
  tab.click("Other pairs")
  expect tab.is_visible("Spot the difference")
}

test "README.md's example works as shown, whichever pairs come up" {
  tab = open_round("Before “and”")

  // Each visit to the menu brings other pairs.
  for _ in 0..each(0..5) {
    tab.click("Other pairs")
    tab.click("Before “and”")
  }

  for button in ["Next pair", "Next pair", "Finish the round"] {
    for at, text in tab.texts(css(".sentence")) {
      write(tab, ["top", "bottom"][at], text.replace(" and ", ", and "))
    }

    tab.click("Check")
    expect tab.texts(css("#result")) == ["1 thing to fix"]
    expect tab.texts(css(".notes b")).sorted() == ["Right: a comma", "This takes no comma"]
    expect tab.texts(css(".notes .is-wrong p")) == [
      "What follows “and” has no subject of its own. One subject is doing two things, and a comma would cut it off from the second.",
    ]
    tab.click(button)
  }

  expect tab.texts(css(".habit .eyebrow, .habit h3, .marks li")) == [
    "Your private rule",
    "I put a comma before every “and.”",
    "One subject with two actions: 3 marks",
  ]
}
