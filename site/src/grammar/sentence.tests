import ./phrase { clause, phrase }

fn nurse(ending: Bool) -> Sentence {
  start = clause("", "please ask our nurse").tagged(:main_clause)
  name = phrase(:extra_name, "Mr. Osei")
  meaning: Meaning = "We have one nurse."
  if not ending { return Sentence([start, name], meaning: meaning) }
  Sentence([start, name, phrase(:ending, "for a form")], meaning: meaning)
}

test "every gap has a role" {
  sentence = Sentence([
    clause("the bus", "is late").tagged(:opening_clause, link: "if"),
    clause("we", "will call").tagged(:main_clause),
  ])

  expect sentence.text(:serial_comma) == "If the bus is late, we will call."
  expect sentence.gaps().map(gap => sentence.role_at(gap)) == [
    :after_link, :inside_phrase, :subject_and_verb, :inside_phrase, :opening_clause,
    :subject_and_verb, :inside_phrase,
  ]
}

test "the commas around an inset are one decision" {
  sentence = nurse(true)
  expect sentence.text(:serial_comma) == "Please ask our nurse, Mr. Osei, for a form."
  expect sentence.decisions().filter(decision => not decision.role.is_routine()) == [
    Decision {
      role: :extra_name,
      gap: Gap { phrase: 1, word: 0 },
      closing: Gap { phrase: 2, word: 0 },
    },
  ]
}

test "an inset at the end has one comma" {
  sentence = nurse(false)
  expect sentence.text(:serial_comma) == "Please ask our nurse, Mr. Osei."
  expect sentence.decisions().all(decision => decision.closing is none)
}

test "a list follows the office's style" {
  sentence = Sentence([
    phrase(:main_clause, "please pack"),
    phrase(:first_item, "hats"),
    phrase(:middle_item, "coats"),
    phrase(:last_item, "boots", link: "and"),
  ])

  expect sentence.text(:serial_comma) == "Please pack hats, coats, and boots."
  expect sentence.text(:no_serial_comma) == "Please pack hats, coats and boots."
}

test "each gap is printed just before the word that it's marked by" {
  sentence = Sentence([phrase(:opening_however, "however"), phrase(:main_clause, "toys stay home")])
  expect sentence.words() == [
    Word { text: "However", gap: Gap { phrase: 1, word: 0 } },
    Word { text: "toys", gap: Gap { phrase: 1, word: 1 } },
    Word { text: "stay", gap: Gap { phrase: 1, word: 2 } },
    Word { text: "home.", gap: none },
  ]
  expect sentence.written_with([Gap { phrase: 1, word: 2 }, Gap { phrase: 1, word: 0 }])
    == "However, toys stay, home."
}

test "a sentence of one word has a capital, a period and no gap" {
  sentence = Sentence([phrase(:main_clause, "hurry")])
  expect sentence.words() == [Word { text: "Hurry.", gap: none }]
  expect sentence.written_with([Gap { phrase: 0, word: 0 }]) == "Hurry."
}
