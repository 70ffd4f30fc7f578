import test_tabs { BrowserTab, css }
import ../driver {
  answer_pair_well, current_pair, move_on, open_afresh, open_at, write, write_until_found,
}
import ../grammar/phrase { clause, phrase }
import ../phrasebook/patterns { list, on_weekday, two_actions, who }
import ../samples { day, readings }

with test_tabs

test "a comma before every “and” is noticed, practiced and given up" {
  // Her first slip is at two actions, so the letter favors those over just two things.
  tab = open_at(two_actions(clause("we", "sing"), clause("we", "dance")).wordings[1])
  write_until_found(tab, :comma_before_and)
  expect tab.texts(css(".habit h3")) == ["I put a comma before every “and.”"]
  expect tab.texts(css(".tally")) == [
    "It has led you astray 3 times. To break it, go against it once for each mark, in the same kind of place.",
  ]
  expect tab.texts(css(".marks li")) == ["One subject with two actions: 3 marks"]
  expect tab.texts(css(".quoted")).count(text => text.contains(", and ")) == 3
  expect tab.count(css(".quoted .extra")) == 3 and tab.texts(css(".count")) == ["1"]

  tab.click("Try three pairs")
  expect tab.texts(css("#task")) == ["Before “and” · Pair 1 of 3"]
  for _ in 0..3 {
    answer_pair_well(tab)
    move_on(tab)
  }

  expect tab.texts(css(".habit .eyebrow")) == ["A rule you’ve given up"]
  expect tab.count(css(".count")) == 0
  tab.click("Back to the letter")
  expect tab.is_visible("1 thing to fix") and not tab.is_visible("Your private rule")
  tab.click("My habits")
  expect tab.texts(css(".habit .eyebrow")) == ["A rule you’ve given up"]
}

test "a habit that's only half broken says how much is left, and its pairs are pointed out" {
  tab = open_afresh()
  write_until_found(tab, :bare_opening)
  tab.click("Pairs")
  expect tab.texts(css("button:has(.suggested) b")) == ["“If” and “when”"]
  tab.click("“If” and “when”")
  answer_pair_well(tab)
  tab.click("My habits 1")
  expect tab.texts(css(".tally")) == [
    "It has led you astray 3 times. To break it, go against it once for each mark, in the same kind of place.",
  ]
  expect tab.texts(css(".marks li")) == ["After an opening clause: 2 marks"]
  expect tab.count(css(".meter .filled")) == 2 and tab.count(css(".quoted .absent")) == 3
}

test "one slip is only a hunch, which is quoted with its meaning" {
  tab = open_at(who(clause("the helpers", "meet here"), "drive", readings).wordings[0])
  write(tab, "gap", "The helpers, who drive meet, here.")
  tab.click("Check")
  expect tab.count(css(".habit")) == 0
  tab.click("My habits")
  expect tab.texts(css(".habit .eyebrow")) == ["Only a hunch so far"]
  expect tab.texts(css(".habit h3")) == ["I open a pair of commas and leave it open."]
  expect tab.texts(css(".quoted")) == ["The helpers, who drive meet here."]
  expect tab.count(css(".absent")) == 1 and tab.count(css(".extra")) == 0
  expect tab.texts(css(".meant")) == ["You meant: There is one."]
}

test "a quoted slip leaves an optional comma as she had it" {
  text = "{each("On Monday", "On Monday,")} pack, hats and boots."
  line = list(clause("", "pack"), ["hats", "coats", "boots"])
  tab = open_at(line.opened_by(phrase(:opening_phrase, "on Monday")).wordings[1])
  write(tab, "gap", text)
  tab.click("Check")
  tab.click("My habits")
  expect tab.texts(css(".quoted")) == [text] and tab.count(css(".quoted mark")) == 1
}

test "a round with one slip ends in a hunch, and a finished letter puts a habit before it" {
  tab = open_afresh()
  tab.click("Pairs")
  tab.click("Dates")
  for number in 1..=3 {
    if number == 3 { tab.click("Check") } else { answer_pair_well(tab) }
    move_on(tab)
  }

  expect tab.texts(css(".habit .eyebrow")) == ["Only a hunch so far"]
  tab.click("Other pairs")
  tab.click("“If” and “when”")
  for _ in 0..3 {
    tab.click("Check")
    move_on(tab)
  }

  tab.click("Back to the letter")
  for _ in 0..6 {
    tab.click("Check")
    move_on(tab)
  }

  expect tab.texts(css(".habit .eyebrow")) == ["Your private rule"]
  tab.click(css(".more button"))
  expect tab.is_visible("Only a hunch so far")
}

test "a right answer moves a rule from untested to clear" {
  tab = open_at(who(clause("the helpers", "meet here"), "drive", readings).wordings[1])
  tab.click("My habits")
  expect tab.count(css(".nothing")) == 1 and tab.count(css("#untested li")) == 13
  tab.click("Letter")
  tab.click("Check")
  tab.click("My habits")
  expect tab.texts(css("#clear li")) == ["I put a comma before every “who.”"]
  expect tab.count(css("#untested li")) == 12
}

test "a finished letter mentions what was noticed" {
  // Left bare, this slips into two rules, and no later sentence that she leaves bare can clear
  // them.
  line = on_weekday(clause("", "come on"), day).after_clause("if", clause("you", "can"))
  tab = open_at(line.wordings[0])
  for _ in 0..6 {
    tab.click("Check")
    move_on(tab)
  }

  expect tab.count(css(".habit")) == 1
  more = tab.texts(css(".more"))
  tab.click(css(".more button"))
  expect more == ["See {tab.count(css(".habit")) - 1} more"]
}

// She's right about "you may know that", but she sets off "the form, that came home today,".
fn play_round_setting_off_details(tab: BrowserTab) {
  for _ in 0..3 {
    twins = current_pair(tab)
    for at, sentence in [twins.top.sentence, twins.bottom.sentence] {
      commas = sentence.gaps().filter(gap => sentence.role_at(gap) == :essential_detail)
      text = sentence.written_with(sentence.required_commas(:serial_comma) + commas)
      write(tab, ["top", "bottom"][at], text)
    }

    tab.click("Check")
    move_on(tab)
  }
}

test "a writer who changes nothing isn't told, after her pairs, that she's given her rule up" {
  tab = open_afresh()
  tab.click("Pairs")
  tab.click("“Which” and “that”")
  play_round_setting_off_details(tab)
  tab.click("My habits 1")
  expect tab.texts(css(".habit h3")) == ["I put a comma before “that.”"]
  expect tab.texts(css(".marks li")) == ["A detail that says which, with “that”: 3 marks"]
  tab.click("Try three pairs")
  play_round_setting_off_details(tab)
  expect tab.texts(css(".habit .eyebrow")) == ["Your private rule"]
}
