import ../habits/entry { Entry }
import ../phrasebook/patterns { because, list, named }
import ../samples { readings, revised }
import ./phrase { clause }
import ./role { Role }
import ./sentence { Sentence }

fn nurse(wording: Int) -> Sentence {
  named(clause("our nurse", "is in"), "Ana", readings).wordings[wording]
}

fn outcomes(sentence: Sentence, drafted: Str, text: Str) -> List<Outcome> {
  revised(sentence, drafted, text).findings(:serial_comma).map(finding => finding.outcome)
}

// The first is right for an extra name, and the last for one that says which.
const ways: List<Text> = [
  "Our nurse, Ana, is in.",
  "Our nurse, Ana is in.",
  "Our nurse Ana, is in.",
  "Our nurse Ana is in.",
]

test "a pair is one error, and it's missed while it's wrong in any way" {
  (sentence, right) = each((nurse(0), ways[0]), (nurse(1), ways[3]))
  expect outcomes(sentence, right, right) == []
  wrong = ways.filter(way => way != right)
  for way in wrong {
    expect outcomes(sentence, way, right) == [:caught]
    expect outcomes(sentence, right, way) == [:added]
    for other in wrong { expect outcomes(sentence, way, other) == [:missed] }
  }
}

test "a stray comma is an added error, beside whatever else she did" {
  revision = revised(nurse(0), ways[3], "Our, nurse, Ana, is, in.")
  expect revision.findings(:serial_comma).map(finding => finding.outcome)
    == [:added, :caught, :added]
  expect revision.tally(:serial_comma) == Tally { caught: 1, missed: 0, added: 2 }
}

test "an optional comma is no error, in the draft or after it" {
  sentence = because(clause("", "come"), clause("we", "ask")).wordings[0]
  (with_comma, without) = ("Come, because we ask.", "Come because we ask.")
  expect outcomes(sentence, each(with_comma, without), each(with_comma, without)) == []
}

fn untouched(revision: Revision) -> List<Decision> {
  revision.attempt.sentence.decisions()
    .filter(decision => Entry.proofread(revision).is_untouched(decision))
}

test "a pair is changed if either gap is, and a gap that's changed back isn't" {
  var revision = revised(nurse(0), ways[0], ways[0])
  gap = Gap { phrase: each(1, 2), word: 0 }
  revision.attempt.toggle(gap)
  expect untouched(revision).map(decision => decision.role) == [Role.inside_phrase, :inside_phrase]
  revision.attempt.toggle(gap)
  expect untouched(revision) == nurse(0).decisions()
}

test "the other style turns the draft's list ending round, and undoes just her change there" {
  sentence = list(clause("", "pack"), ["hats", "coats", "boots"]).wordings[0]
  (ending, turned) = each((", and", " and"), (" and", ", and"))
  revision = revised(
    sentence,
    "Pack, hats, coats{ending} boots.",
    "Pack hats, coats{each(ending, turned)} boots.",
  ).in_other_style()
  expect revision.as_drafted().text() == "Pack, hats, coats{turned} boots."
  expect revision.attempt.text() == "Pack hats, coats{turned} boots."
}
