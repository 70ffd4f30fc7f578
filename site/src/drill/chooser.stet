// Chooses which sentence to set next. Like a detective with a hunch, it prefers one that will show
// whether a suspected habit is real.
import random { Rng }
import ../grammar/marking { Attempt }
import ../grammar/role { ListStyle, Role }
import ../grammar/sentence { Sentence }
import ../habits/habit { Habit }
import ../habits/notebook { Notebook }
import ../phrasebook/patterns { Line }

// Why a sentence might be set, with the most pressing reason first. Its chance goes by the weight
// of its best reason.
table Reason         | weight: Int {
  // It would show whether a hunch is real.
  tests_hunch        | 80
  // It would try a rule that's still untested in a long record, which her habits could otherwise
  // crowd out for good.
  tries_overdue_rule | 40
  // It could clear one of a habit's marks. Some kinds of place have no pairs to do that.
  practices_habit    | 12
  // It would try a rule that's still untested.
  tries_new_rule     | 6
  nothing_special    | 1
}

// This is about five letters.
const decisions_in_long_record = 40

pub fn choose_sentence(
  lines: [Line],
  earlier: [Attempt],
  notebook: Notebook,
  style: ListStyle,
  edit rng: Rng,
) -> Sentence {
  candidates = lines.flat_map(line => line.wordings)
  weights =
    candidates.map(sentence => interest(sentence, notebook, style) * freshness(sentence, earlier))
  candidates[rng.weighted(weights) else panic("the phrasebook has a point with no lines")]
}

fn interest(sentence: Sentence, notebook: Notebook, style: ListStyle) -> F64 {
  tested = Habit.all.filter(habit => habit.has_trap_in(sentence, style))
  weights = tested.map(habit => reason_to_set(sentence, habit, notebook, style).weight)
  F64(weights.max() else Reason.nothing_special.weight)
}

// A hunch or a habit counts only at a kind of place where it has a mark. No other kind can clear
// one, and she may never slip anywhere else.
fn reason_to_set(sentence: Sentence, habit: Habit, notebook: Notebook, style: ListStyle) -> Reason {
  trail = notebook.trail(habit)
  match trail.standing() {
    :suspected if habit.has_trap_at(trail.marks, sentence, style) => :tests_hunch
    :untested if is_overdue(habit, notebook, sentence, style) => :tries_overdue_rule
    :found if habit.has_trap_at(trail.marks, sentence, style) => :practices_habit
    :untested => :tries_new_rule
    else => :nothing_special
  }
}

// Whether her record is long, and the sentence tries this rule at a role that she has never met.
fn is_overdue(habit: Habit, notebook: Notebook, sentence: Sentence, style: ListStyle) -> Bool {
  Role.all.sum(role => notebook.score(role).total) >= decisions_in_long_record
    and sentence.decisions().any(
      decision => notebook.score(decision.role).total == 0
        and habit.is_trap(sentence, decision, style)
    )
}

// A letter would be dull if it kept using the same pattern.
pub fn freshness(sentence: Sentence, earlier: [Attempt]) -> F64 {
  if earlier.any(attempt => attempt.sentence.is_built_like(sentence)) { 0.15 } else { 1.0 }
}
