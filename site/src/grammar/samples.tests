// Helpers for tests that write a sentence out, commas and all.
import ./marking { Attempt }
import ./revision { Revision }
import ./sentence { Gap, Sentence }

// The attempt of someone who wrote the sentence in just this way.
pub fn written_as(sentence: Sentence, text: Str) -> Attempt {
  var commas = List<Gap>()
  pieces = text.split(' ').list()
  for at, word in sentence.words() {
    if word.gap is some(gap) and pieces.get(at) is some(piece) and piece.ends_with(",") {
      commas.push(gap)
    }
  }

  attempt = Attempt { sentence, commas }
  expect attempt.text() == text
  attempt
}

// The sentence as a draft had it, and as the proofreader left it.
pub fn revised(sentence: Sentence, draft: Str, text: Str) -> Revision {
  Revision { drafted: written_as(sentence, draft).commas, attempt: written_as(sentence, text) }
}
