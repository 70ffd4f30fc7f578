// Chooses which sentence to set next. Like a detective with a hunch, it prefers one that will show
// whether a suspected habit is real.
import random { Rng }
import ../grammar/marking { Attempt }
import ../grammar/role { ListStyle, Role }
import ../grammar/sentence { Sentence }
import ../habits/habit { Habit }
import ../habits/notebook { Notebook }
import ../phrasebook/patterns { Line }

// This is about five letters.
const decisions_in_long_record = 40

pub fn choose_sentence(
  lines: [Line],
  earlier: [Attempt],
  notebook: Notebook,
  style: ListStyle,
  edit rng: Rng,
) -> Sentence {
  candidates = lines.flat_map(line => line.wordings)
  weights =
    candidates.map(sentence => interest(sentence, notebook, style) * freshness(sentence, earlier))
  candidates[rng.weighted(weights) else panic("the phrasebook has a point with no lines")]
}

fn interest(sentence: Sentence, notebook: Notebook, style: ListStyle) -> F64 {
  tested = Habit.all.filter(habit => habit.has_trap_in(sentence, style))
  F64(tested.map(habit => curiosity(habit, notebook, sentence, style)).max() else 1)
}

// Only a kind of place where she has slipped can clear a mark, and it may be the only kind where
// she ever does. Some kinds have no pairs, so even a habit that's found comes before a new one.
fn curiosity(habit: Habit, notebook: Notebook, sentence: Sentence, style: ListStyle) -> Int {
  trail = notebook.trail(habit)
  match trail.standing() {
    :suspected if habit.has_trap_at(trail.marks, sentence, style) => 80
    :found if habit.has_trap_at(trail.marks, sentence, style) => 12
    :untested if is_overdue(habit, notebook, sentence, style) => 40
    :untested => 6
    else => 1
  }
}

// Her known habits could crowd a rule out for good. So in a long record, a place that would try the
// rule comes ahead of them, until she has met such a place once.
fn is_overdue(habit: Habit, notebook: Notebook, sentence: Sentence, style: ListStyle) -> Bool {
  Role.all.sum(role => notebook.score(role).total) >= decisions_in_long_record
    and sentence.decisions().any(
      decision => notebook.score(decision.role).total == 0
        and habit.is_trap(sentence, decision, style)
    )
}

// A letter would be dull if it kept using the same pattern.
pub fn freshness(sentence: Sentence, earlier: [Attempt]) -> F64 {
  if earlier.any(attempt => attempt.sentence.is_built_like(sentence)) { 0.15 } else { 1.0 }
}
