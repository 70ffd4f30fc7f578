// Helpers for tests that write a sentence out, commas and all.
import ./marking { Attempt }
import ./sentence { Gap, Sentence }

// The attempt of someone who wrote the sentence in just this way.
pub fn written_as(sentence: Sentence, text: Str) -> Attempt {
  var commas = List<Gap>()
  pieces = text.split(' ').list()
  for at, word in sentence.words() {
    if word.gap is some(gap) and pieces.get(at) is some(piece) and piece.ends_with(",") {
      commas.push(gap)
    }
  }

  attempt = Attempt { sentence, commas }
  expect attempt.text() == text
  attempt
}
