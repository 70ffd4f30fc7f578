// The sample values that tests share, and helpers that write a sentence out, commas and all.
import time { Date }
import ./grammar/marking { Attempt }
import ./grammar/revision { Revision }
import ./grammar/sentence { Gap, Sentence }
import ./phrasebook/patterns { Day, Readings }

// The date of a test's letters. It's a Saturday, so they tell of an absence in the week of December
// 28, 2026, or an event in the week of January 25.
pub const today: Date = Date.of(2027, 1, 9) else panic("not a date")

// These are for sentences that a test builds itself.
pub const day = Day { weekday: "Friday", date: "May 14", year: "2027" }
pub const readings = Readings { extra: "There is one.", essential: "There are several." }

// The attempt of someone who wrote the sentence in just this way.
pub fn written_as(sentence: Sentence, text: Str) -> Attempt {
  var commas = List<Gap>()
  pieces = text.split(' ').list()
  for at, word in sentence.words() {
    if word.gap is some(gap) and pieces.get(at) is some(piece) and piece.ends_with(",") {
      commas.push(gap)
    }
  }

  attempt = Attempt { sentence, commas }
  expect attempt.text() == text
  attempt
}

// The sentence as a draft had it, and as the proofreader left it.
pub fn revised(sentence: Sentence, drafted: Str, text: Str) -> Revision {
  Revision { drafted: written_as(sentence, drafted).commas, attempt: written_as(sentence, text) }
}
