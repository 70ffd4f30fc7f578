import time { Date }
import ../phrasebook/patterns { Readings, named, two_actions }
import ../phrasebook/topic { Topic }
import ./phrase { clause }
import ./samples { written_as }

fn notes(sentence: Sentence, text: Str) -> List<Text> {
  written_as(sentence, text)
    .rulings(:serial_comma)
    .map(ruling => "{headline(ruling)}. {reason(sentence, ruling.decision, :serial_comma)}")
}

test "an explanation quotes the sentence, and covers stray commas too" {
  line = two_actions(clause("the bus", "leaves at nine"), clause("it", "returns at two"))
  expect notes(line.wordings[0], "The bus, leaves at, nine and, it returns at two.") == [
    "This takes no comma. “The bus” is the subject, and no comma comes between a subject and its verb.",
    "This takes no comma. “At nine” is all part of the main clause, so there’s nothing to separate.",
    "This needs a comma. What follows “and” has its own subject (“it”) and could be a sentence by itself. A comma goes before the word that joins two full clauses.",
    "This takes no comma. “And” leads straight into the words after it, so no comma follows it.",
  ]
}

test "a pair gets one note, which says which half is missing" {
  readings = Readings { extra: "There is one.", essential: "There are several." }
  sentence = named(clause("our coach", "will lead"), "Mr. Osei", readings).wordings[0]
  why = "“Our coach” can be only one person, so the name is extra. It’s set off on both sides."
  expect notes(sentence, "Our coach, Mr. Osei will lead.")
    == ["You opened the pair but didn’t close it. {why}"]
  expect notes(sentence, "Our coach Mr. Osei, will lead.")
    == ["You closed the pair but didn’t open it. {why}"]
  expect notes(sentence, "Our coach Mr. Osei will lead.") == ["This needs a pair of commas. {why}"]
  expect notes(sentence, "Our coach, Mr. Osei, will lead.") == ["Right: a pair of commas. {why}"]
}

test "every gap in the phrasebook has a reason, with no blank left in it" {
  draft = Topic.all[each(0..Topic.all.size)].draft(0, Date.from_day_number(20_000))
  for sentence in draft.points.flat_map(point => point.flat_map(line => line.wordings)) {
    for decision in sentence.decisions() {
      text = reason(sentence, decision, :serial_comma)
      expect not text.contains("“”") and not text.contains("“.”")
      if text.contains("both sides") { expect decision.closing is not none }
    }
  }
}
