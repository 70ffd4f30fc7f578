// Chooses which sentence to set next.
import random { Rng }
import ../grammar/marking { Attempt }
import ../grammar/sentence { Sentence }
import ../phrasebook/patterns { Line }

pub fn choose_sentence(lines: [Line], earlier: [Attempt], edit rng: Rng) -> Sentence {
  candidates = lines.flat_map(line => line.wordings)
  weights = candidates.map(sentence => weight(sentence, earlier))
  candidates[rng.weighted(weights) else panic("the phrasebook has a point with no lines")]
}

// A letter would be dull if it used the same pattern twice.
fn weight(sentence: Sentence, earlier: [Attempt]) -> F64 {
  if earlier.any(attempt => is_built_alike(attempt.sentence, sentence)) { 0.05 } else { 1.0 }
}

fn is_built_alike(a: Sentence, b: Sentence) -> Bool {
  a.phrases.map(phrase => phrase.tag) == b.phrases.map(phrase => phrase.tag)
}
