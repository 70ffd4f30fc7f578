import ../phrasebook/examples { example_of }
import ../phrasebook/patterns { around_full_date, in_year, named, on_full_date, two_actions }
import ../phrasebook/topic { Topic }
import ../samples { day, readings, today, written_as }
import ./phrase { clause }
import ./role { Role }

fn notes(sentence: Sentence, text: Str) -> List<Text> {
  written_as(sentence, text)
    .rulings(:serial_comma)
    .map(ruling => "{headline(ruling)}. {reason(sentence, ruling.decision, :serial_comma)}")
}

test "an explanation quotes the sentence, and covers stray commas too" {
  line = two_actions(clause("the bus", "leaves at nine"), clause("it", "returns at two"))
  expect notes(line.wordings[0], "The bus, leaves at, nine and, it returns at two.") == [
    "This takes no comma. “The bus” is the subject, and no comma comes between a subject and its verb.",
    "This takes no comma. “At nine” is all part of the main clause, so there’s nothing to separate.",
    "This needs a comma. What follows “and” has its own subject (“it”) and could be a sentence by itself. A comma goes before the word that joins two full clauses.",
    "This takes no comma. “And” leads straight into the words after it, so no comma follows it.",
  ]
}

test "a pair gets one note, which says which half is missing" {
  sentence = named(clause("our coach", "will lead"), "Mr. Osei", readings).wordings[0]
  why = "“Our coach” can be only one person, so the name is extra. It’s set off on both sides."
  expect notes(sentence, "Our coach, Mr. Osei will lead.")
    == ["You opened the pair but didn’t close it. {why}"]
  expect notes(sentence, "Our coach Mr. Osei, will lead.")
    == ["You closed the pair but didn’t open it. {why}"]
  expect notes(sentence, "Our coach Mr. Osei will lead.") == ["This needs a pair of commas. {why}"]
  expect notes(sentence, "Our coach, Mr. Osei, will lead.") == ["Right: a pair of commas. {why}"]
}

test "commas around a name that says which are one note too" {
  sentence = named(clause("our coach", "will lead"), "Ana", readings).wordings[1]
  expect notes(
    sentence,
    each("Our coach, Ana, will lead.", "Our coach, Ana will lead.", "Our coach Ana, will lead."),
  )
    == [
      "This takes no commas. “Our coach” could be more than one person. The name tells the reader which, so it isn’t set off.",
    ]
}

// How the reason for each of the guide's examples begins. It's a table so that a new role needs a
// row.
table gist(role: Role) -> Str {
  :joined_clauses   => "What follows “and” has its own subject (“it”)"
  :opening_clause   => "“If it rains” only sets the stage. The comma shows"
  :opening_however  => "“However” comments on the whole sentence, so a comma sets it apart"
  :list_items       => "“Hats” and “coats” are separate items in a list of three, so a comma"
  :extra_detail     => "“Who are new” only adds information"
  :extra_name       => "“Your son” can be only one person"
  :interruption     => "“However” interrupts the sentence, so it’s set off"
  :addressee        => "“Ms. Rivera” names the reader you’re speaking to, so it’s set off"
  :weekday          => "“Friday” and “May 14” are two names for the same day, so a comma"
  :year             => "After a month and a day, the year is set off"
  :last_item        => "Your office puts a comma"
  :opening_phrase   => "“After lunch” is a short opener"
  :short_clauses    => "Both halves could be sentences, but they are so short"
  :added_reason     => "A comma before “because” makes the reason sound like an afterthought"
  :closing_too      => "A comma before “too” adds a little emphasis, and either way is correct"
  :shared_subject   => "What follows “and” has no subject of its own"
  :two_things       => "There are only two items, so “and” is all"
  :closing_clause   => "“If it rains” comes after the main clause"
  :before_that      => "“That” ties the second half to the verb"
  :long_subject     => "“Labeling every coat in the class” is all one subject"
  :before_list      => "The sentence runs straight into “hats.”"
  :bare_date        => "With no weekday before it"
  :essential_detail => "“Who are new” tells the reader which you mean"
  :essential_name   => "“Your son” could be more than one person"
  :subject_and_verb or :after_link or :inside_phrase => ""
}

test "each role has its own reason, which quotes the right words" {
  for role in Role.all.filter(role => not role.is_routine()) {
    example = example_of(role) else panic("the guide has no example")
    text = reason(example.sentence, example.decision, :serial_comma)
    expect text.starts_with(gist(role))
  }
}

test "the gaps around a bare date have different reasons" {
  expect notes(in_year(clause("", "keep"), day, "free").wordings[1], "Keep May 14 free.") == [
    "Right: no comma. With no weekday before it, the date follows straight on.",
    "Right: no comma. With no year after the date, the sentence carries straight on.",
  ]
}

test "a full date has a note for its weekday and one for its year, which a period can close" {
  lead = clause("", "keep")
  weekday = "Right: a comma. “Friday” and “May 14” are two names for the same day, so a comma keeps them apart."
  expect notes(around_full_date(lead, day, "free").wordings[0], "Keep Friday, May 14, 2027, free.")
    == [
      weekday,
      "Right: a pair of commas. After a month and a day, the year is set off on both sides.",
    ]
  why = "A comma goes between the day and the year. The year ends the sentence, so the period closes it."
  at_end = on_full_date(lead, day).wordings[0]
  expect notes(at_end, "Keep Friday, May 14, 2027.") == [weekday, "Right: a comma. {why}"]
  expect notes(at_end, "Keep, Friday, May, 14 2027.") == [
    "This takes no comma. “Keep” runs straight on into “Friday.”",
    weekday,
    "This takes no comma. “May 14” is all part of the date, so there’s nothing to separate.",
    "This needs a comma. {why}",
  ]
}

test "every gap in the phrasebook has a reason, with no blank left in it" {
  plan = Topic.all[each(0..Topic.all.size)].plan(0, today)
  for sentence in plan.sentences_to_proofread().flat_map(point => point) {
    for decision in sentence.decisions() {
      text = reason(sentence, decision, :serial_comma)
      expect not text.contains("“”") and not text.contains("“.”")
      if text.contains("both sides") { expect decision.closing is not none }
    }
  }
}
