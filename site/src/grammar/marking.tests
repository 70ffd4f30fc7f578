import ../samples { written_as }
import ./phrase { clause, phrase }

fn sample() -> Sentence {
  Sentence(
    [
      phrase(:opening_phrase, "on Monday"),
      phrase(:subject, "our nurse"),
      phrase(:extra_name, "Mr. Osei"),
      phrase(:predicate, "will check"),
      phrase(:first_item, "eyes"),
      phrase(:middle_item, "ears"),
      phrase(:last_item, "teeth", link: "and"),
    ],
    meaning: "We have one nurse.",
  )
}

fn verdicts(text: Str, style: ListStyle = :serial_comma) -> List<Verdict> {
  written_as(sample(), text).rulings(style).map(ruling => ruling.verdict)
}

test "an optional comma is fine either way" {
  start = each("On Monday", "On Monday,")
  text = "{start} our nurse, Mr. Osei, will check eyes, ears, and teeth."
  expect verdicts(text) == [:your_choice, :right, :right, :right, :right]
  expect written_as(sample(), text).score(:serial_comma) == Score { right: 5, total: 5 }
}

test "a pair is one mistake, however it's got wrong" {
  wrong = each(
    ("nurse, Mr. Osei", Verdict.half_pair),
    ("nurse Mr. Osei,", Verdict.half_pair),
    ("nurse Mr. Osei", Verdict.missing),
  )
  text = "On Monday our {wrong.0} will check eyes, ears, and teeth."
  expect verdicts(text) == [:your_choice, wrong.1, :right, :right, :right]
  expect written_as(sample(), text).score(:serial_comma) == Score { right: 4, total: 5 }
}

test "the last comma of a list goes by the office's style" {
  with_comma = "On Monday our nurse, Mr. Osei, will check eyes, ears, and teeth."
  without = "On Monday our nurse, Mr. Osei, will check eyes, ears and teeth."
  expect verdicts(with_comma).last() == :right
  expect verdicts(without).last() == :missing
  expect verdicts(with_comma, style: :no_serial_comma).last() == :needless
  expect verdicts(without, style: :no_serial_comma).last() == :right
}

test "a routine gap counts only once it has a stray comma" {
  text = "On Monday our nurse, Mr. Osei, will, check eyes, ears, and teeth."
  expect written_as(sample(), text).score(:serial_comma) == Score { right: 5, total: 6 }
}

test "correcting keeps the writer's optional comma, or its absence" {
  start = each("On Monday", "On Monday,")
  attempt = written_as(sample(), "{start} our, nurse Mr. Osei, will check, eyes ears, and teeth.")
  expect attempt.corrected(:no_serial_comma).text()
    == "{start} our nurse, Mr. Osei, will check eyes, ears and teeth."
}

test "a second tap takes a comma out, and a gap that isn't there takes none" {
  var attempt = Attempt { sentence: sample() }
  attempt.toggle(Gap { phrase: 1, word: 0 })
  expect attempt.text().starts_with("On Monday, our")
  attempt.toggle(Gap { phrase: 1, word: 0 })
  attempt.toggle(Gap { phrase: 0, word: 0 })
  attempt.toggle(Gap { phrase: 9, word: 0 })
  expect attempt.commas.is_empty()
}

fn mistakes(sentence: Sentence, text: Str) -> List<Verdict> {
  written_as(sentence, text)
    .rulings(:serial_comma)
    .map(ruling => ruling.verdict)
    .filter(verdict => verdict.is_mistake)
}

test "the comma before a reason is still optional after a date" {
  sentence = Sentence([
    clause("Maya", "was marked absent on").tagged(:main_clause),
    phrase(:date, "January 5"),
    clause("nobody", "called the office").tagged(:reason, link: "because"),
  ])
  text = "Maya was marked absent on January 5{each("", ",")} because nobody called the office."
  expect mistakes(sentence, text) == []
  expect mistakes(sentence, text.replace("on January", "on, January")) == [:needless]
}

test "the comma before a second clause is still needed after a date" {
  sentence = Sentence([
    clause("the trip", "will take place on").tagged(:main_clause),
    phrase(:date, "May 14"),
    clause("it", "will last for the whole school day").tagged(:second_clause, link: "and"),
  ])
  text = "The trip will take place on May 14, and it will last for the whole school day."
  expect mistakes(sentence, text) == []
  expect mistakes(sentence, text.replace(",", "")) == [:missing]
  expect mistakes(sentence, text.replace("on May", "on, May")) == [:needless]
}
