// Sentences that are quoted to make one point. Each comes with its intended meaning, if it has one.
import ../grammar/role { ListStyle }
import ../habits/trail { Slip }
import ../phrasebook/examples { Example }

// An old sentence with one mistake picked out. Any others are mended, so they can't mislead.
pub view QuotedSlip(slip: Slip, style: ListStyle) {
  live mended = slip.attempt.corrected(style)

  <p class="quoted">
    for at, word in slip.attempt.sentence.words() key at {
      {word.text}
      if word.gap is some(gap) {
        match (slip.decision.covers(gap), slip.attempt.commas.has(gap), @mended.commas.has(gap)) {
          (true, true, false) => <mark class="extra">","</mark>
          (true, false, true) => <mark class="absent" role="img" aria-label="missing comma"></mark>
          (_, _, has_comma) => if has_comma { "," }
        }
        " "
      }
    }
  </p>
  if slip.attempt.sentence.meaning is some(meaning) { <p class="meant">"You meant: {meaning}"</p> }
}

// A correct sentence with one decision picked out. An optional comma is in parentheses.
pub view GuideExample(example: Example, style: ListStyle) {
  sentence = example.sentence

  <p class="quoted">
    for at, word in sentence.words() key at {
      {word.text}
      if word.gap is some(gap) {
        match (example.decision.covers(gap), sentence.role_at(gap).need(style)) {
          (true, :required) => <mark class="here">","</mark>" "
          (true, :optional) => <mark class="here">"(,)"</mark>" "
          (true, :forbidden) => <mark class="here">" "</mark>
          (false, :required) => ", "
          (false, _) => " "
        }
      }
    }
  </p>
  if sentence.meaning is some(meaning) { <p class="meant">"Meaning: {meaning}"</p> }
}
