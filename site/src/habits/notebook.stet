// What the page has learned about the writer.
import json { Json }
import ../grammar/marking { Attempt, Score }
import ../grammar/role { ListStyle, Role }
import ./habit { Habit }
import ./trail { Standing, Trail }

pub type Notebook { trails: Map<Habit, Trail> = Map(), scores: Map<Role, Score> = Map() }
pub Notebook is Json

pub fn Notebook.new() -> Notebook { Notebook {} }

pub fn Notebook.trail(self, habit: Habit) -> Trail { @trails.get(habit) else Trail() }

pub fn Notebook.score(self, role: Role) -> Score { @scores.get(role) else Score {} }

pub fn Notebook.habits_that_are(self, standing: Standing) -> List<Habit> {
  Habit.all.filter(habit => @trail(habit).standing() == standing)
}

// The known habits that this attempt is one more example of.
pub fn Notebook.habits_shown_by(self, attempt: Attempt, style: ListStyle) -> List<Habit> {
  @habits_that_are(:found).filter(habit => habit.sign_in(attempt, style) is some(:slipped(_)))
}

pub fn Notebook.record(edit self, attempt: Attempt, style: ListStyle) {
  // A sentence that's punctuated well is never held against the writer.
  claim every habit: Habit {
    if attempt.is_punctuated_well(style) { @trail(habit).is_no_worse_than((old self).trail(habit)) }
  }

  for habit in Habit.all {
    sign = habit.sign_in(attempt, style) else continue
    @trails.get_or_insert(habit, Trail()).add(sign, attempt)
  }

  for ruling in attempt.rulings(style) {
    edit score = @scores.get_or_insert(ruling.decision.role, Score {})
    score.total += 1
    if not ruling.verdict.is_mistake { score.right += 1 }
  }
}

// How she ended lists under one style says nothing about how she'll do under the other.
pub fn Notebook.forget_list_endings(edit self) {
  _ = @trails.swap_remove(:other_list_style)
  _ = @scores.swap_remove(:last_item)
}
