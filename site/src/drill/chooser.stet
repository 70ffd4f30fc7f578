// Chooses which sentence to set next. Like a detective with a hunch, it prefers one that will show
// whether a suspected habit is real.
import random { Rng }
import ../grammar/marking { Attempt }
import ../grammar/role { ListStyle }
import ../grammar/sentence { Sentence }
import ../habits/habit { Habit }
import ../habits/notebook { Notebook }
import ../habits/trail { Trail }
import ../phrasebook/patterns { Line }

pub fn choose_sentence(
  lines: [Line],
  earlier: [Attempt],
  notebook: Notebook,
  style: ListStyle,
  edit rng: Rng,
) -> Sentence {
  candidates = lines.flat_map(line => line.wordings)
  weights =
    candidates.map(sentence => interest(sentence, notebook, style) * freshness(sentence, earlier))
  candidates[rng.weighted(weights) else panic("the phrasebook has a point with no lines")]
}

fn interest(sentence: Sentence, notebook: Notebook, style: ListStyle) -> F64 {
  tested = Habit.all.filter(habit => habit.has_trap_in(sentence, style))
  F64(tested.map(habit => curiosity(habit, notebook.trail(habit), sentence, style)).max() else 1)
}

// Only a kind of place where she has slipped can clear a mark, and it may be the only kind where
// she ever does. Some kinds have no pairs, so even a habit that's found comes before a new one.
fn curiosity(habit: Habit, trail: Trail, sentence: Sentence, style: ListStyle) -> Int {
  match trail.standing() {
    :suspected if habit.has_trap_at(trail.marks, sentence, style) => 80
    :found if habit.has_trap_at(trail.marks, sentence, style) => 12
    :untested => 6
    else => 1
  }
}

// A letter would be dull if it kept using the same pattern.
pub fn freshness(sentence: Sentence, earlier: [Attempt]) -> F64 {
  if earlier.any(attempt => attempt.sentence.is_built_like(sentence)) { 0.15 } else { 1.0 }
}
