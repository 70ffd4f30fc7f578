// Writes the draft that a teacher hands in, with its commas in and some of them wrong.
import random { Rng }
import ../grammar/kind { kind_of }
import ../grammar/marking { Answer, Attempt }
import ../grammar/role { ListStyle }
import ../grammar/sentence { Decision, Sentence }
import ../habits/habit { Habit }
import ../habits/notebook { Notebook }
import ../phrasebook/plan as draft { Plan }
import ./chooser { freshness }

const most_errors = 4
const chance_of_no_errors = 0.125
const sentences_with_two_kinds = 2

// What the draft does wrong, at one decision of the sentence for one point.
data Error { point: Int, decision: Decision, answer: Answer }

// An error that one of her habits would make, and the sentence that has room for it.
data Bait { sentence: Sentence, error: Error }

pub fn write_draft(
  plan: Plan,
  notebook: Notebook,
  style: ListStyle,
  edit rng: Rng,
) -> List<Attempt> {
  // The words and the optional commas are settled first, so they can't hint at the number of
  // errors.
  points = plan.sentences_to_proofread()
  bait = rng.choice(baits(points, notebook, style))
  var attempts = choose_sentences(points, bait, edit rng)
  for edit attempt in attempts {
    attempt.commas = attempt.sentence.gaps()
      .filter(gap => match attempt.sentence.role_at(gap).need(style) {
        :required => true
        :optional => rng.chance(0.5)
        :forbidden => false
      })
  }

  if rng.chance(chance_of_no_errors) { return attempts }
  for error in choose_errors(attempts, bait?.error, style, edit rng) {
    attempts[error.point].put(error.decision, error.answer)
  }

  attempts
}

fn baits(points: [List<Sentence>], notebook: Notebook, style: ListStyle) -> List<Bait> {
  var found = List<Bait>()
  for habit in Habit.all {
    marks = notebook.trail(habit).marks
    if marks.is_empty() { continue }
    for point, sentences in points {
      for sentence in sentences {
        for decision in sentence.decisions() {
          answer = habit.predicts(sentence, decision, style) else continue
          if marks.has(kind_of(sentence, decision)) and habit.is_trap(sentence, decision, style) {
            found.push(Bait { sentence, error: Error { point, decision, answer } })
          }
        }
      }
    }
  }

  found
}

fn choose_sentences(points: [List<Sentence>], bait: Bait?, edit rng: Rng) -> List<Attempt> {
  free_points = List.filled_by(points.size, at => at).filter(at => at != bait?.error.point)
  long_points = rng.sample(free_points, sentences_with_two_kinds)
  var attempts = List<Attempt>()
  for point, sentences in points {
    candidates = match bait {
      some(chosen) if chosen.error.point == point => [copy chosen.sentence]
      else => sentences.filter(sentence => sentence.needs_two_kinds() or not long_points.has(point))
    }

    at = rng.weighted(candidates.map(sentence => freshness(sentence, attempts)))
      else panic("the phrasebook has a point with no sentence that needs two kinds of comma")
    attempts.push(Attempt { sentence: candidates[at] })
  }

  attempts
}

// Each is at a different place. There are always enough, since two sentences each need two commas.
fn choose_errors(
  attempts: [Attempt],
  first: Error?,
  style: ListStyle,
  edit rng: Rng,
) -> List<Error> {
  var errors = List<Error>(), others = List<Error>()
  if first is some(error) { errors.push(error) }
  for point, attempt in attempts {
    for decision in attempt.sentence.decisions() {
      if errors.any(error => error.point == point and error.decision == decision) { continue }
      answer = rng.choice(wrong_answers(attempt.sentence, decision, style)) else continue
      others.push(Error { point, decision, answer })
    }
  }

  count = 1 + rng.below(most_errors)
  errors + rng.sample(others, count - errors.size)
}

fn wrong_answers(sentence: Sentence, decision: Decision, style: ListStyle) -> List<Answer> {
  match decision.role.need(style) {
    :required if decision.closing is not none => [:no_comma, :opening_only, :closing_only]
    :required => [:no_comma]
    :forbidden if Habit.all.any(habit => habit.predicts(sentence, decision, style) == :comma) => [
      :comma,
    ]
    :forbidden | :optional => []
  }
}
