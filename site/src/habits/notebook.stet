// What the page has learned about the writer.
import json { Json }
import ../grammar/kind { Kind, kind_of }
import ../grammar/marking { Attempt, Ruling, Score }
import ../grammar/revision { Revision }
import ../grammar/role { ListStyle, Role }
import ../grammar/sentence { Gap }
import ./entry { Entry }
import ./habit { Habit }
import ./trail { Standing, Trail }

part notebook_specs

pub type Notebook { trails: Map<Habit, Trail> = Map(), scores: Map<Role, Score> = Map() }
  // No other method erases anything, and app.stet claims that this one takes a yes.
  claim every method except [forget_list_endings] { @keeps_all_of(old self) }

pub Notebook is Json

pub fn Notebook.new() -> Notebook { Notebook {} }

pub fn Notebook.trail(self, habit: Habit) -> Trail { @trails.get(habit) else Trail() }

pub fn Notebook.score(self, role: Role) -> Score { @scores.get(role) else Score {} }

pub fn Notebook.habits_that_are(self, standing: Standing) -> List<Habit> {
  Habit.all.filter(habit => @trail(habit).standing() == standing)
}

// The known habits that this sentence is one more example of.
pub fn Notebook.habits_shown_by(self, entry: Entry, style: ListStyle) -> List<Habit> {
  // She's never reminded of a habit under a sentence that she got right.
  claim if entry.attempt().is_punctuated_well(style) { result.is_empty() }
  claim every habit in result { @trail(habit).is_found }

  @habits_that_are(:found)
    .filter(habit => habit.signs_in(entry, style).any(sign => sign is :slipped(_)))
}

// Enters one sentence that she has checked.
pub fn Notebook.record(edit self, entry: Entry, style: ListStyle) {
  claim @follows(old self, entry, style)

  // A habit that she didn't slip into gains nothing.
  claim every habit: Habit {
    if not habit.signs_in(entry, style).any(sign => sign is :slipped(_)) {
      @trail(habit).is_no_worse_than((old self).trail(habit))
    }
  }

  // A sentence that's punctuated well is never held against the writer.
  claim every habit: Habit {
    if entry.attempt().is_punctuated_well(style) {
      @trail(habit).is_no_worse_than((old self).trail(habit))
    }
  }

  // A wrong answer never takes a mark away. That takes a right one, where the habit would be wrong.
  claim every habit: Habit {
    if @trail(habit).marks.size < (old self).trail(habit).marks.size {
      any decision in entry.attempt().sentence.decisions() {
        habit.is_trap(entry.attempt().sentence, decision, style)
          and entry.attempt().is_acceptable_for(decision, style)
      }
    }
  }

  // From a slip until she goes against the habit at that kind of place, the kind has a mark. So all
  // that while the rule is never called given up, or one that she doesn't seem to have.
  claim every habit: Habit {
    every kind: Kind {
      if (old self).owes_mark(habit, kind, entry, style) {
        @trail(habit).marks.has(kind) and @trail(habit).standing() is :suspected | :found
      }
    }
  }

  @record_marks(entry, style)
  @record_scores(entry, style)
}

// Adds to each habit's trail whatever the sentence says about that habit.
fn Notebook.record_marks(edit self, entry: Entry, style: ListStyle) {
  for at, habit in Habit.all {
    invariant every other: Habit {
      if Int(other) < at {
        @has_noted(old self, other, entry, style)
      } else {
        @trail(other) == (old self).trail(other)
      }
    }

    invariant every other: Habit {
      every kind: Kind {
        if Int(other) < at and (old self).owes_mark(other, kind, entry, style) {
          @trail(other).marks.has(kind)
        }
      }
    }

    signs = habit.signs_in(entry, style)
    if not signs.is_empty() {
      @trails.get_or_insert(habit, Trail()).add_all(signs, entry.attempt())
    }
  }
}

// In a draft, an error that she left alone counts as wrong, and nothing else that she left alone
// counts at all.
fn Notebook.record_scores(edit self, entry: Entry, style: ListStyle) {
  rulings = entry.attempt()
    .rulings(style)
    .filter(ruling => ruling.verdict.is_mistake or not entry.is_untouched(ruling.decision))
  for at, ruling in rulings {
    invariant @has_scored(old self, rulings[..at])

    edit score = @scores.get_or_insert(ruling.decision.role, Score {})
    score.total += 1
    if not ruling.verdict.is_mistake { score.right += 1 }
  }
}

// Enters a draft that she has proofread, one sentence after another.
pub fn Notebook.record_revisions(edit self, revisions: [Revision], style: ListStyle) {
  claim @follows_all(old self, revisions, style)

  // A place that she left as the draft had it never gives a habit a mark or takes one away.
  claim every habit: Habit {
    if not revisions.any(revision => is_changed_for(habit, revision, style)) {
      @trail(habit) == (old self).trail(habit)
    }
  }

  // No rule gets a mark for a mistake that the draft had already made.
  claim every habit: Habit {
    if not revisions.any(revision => has_new_mistake(habit, revision, style)) {
      @trail(habit).is_no_worse_than((old self).trail(habit))
    }
  }

  for at, revision in revisions {
    invariant every habit: Habit {
      if not revisions[..at].any(done => is_changed_for(habit, done, style)) {
        @trail(habit) == (old self).trail(habit)
      }
    }

    entry = Entry.proofread(revision)
    prove every habit: Habit {
      is_changed_for(habit, revision, style) or habit.signs_in(entry, style).is_empty()
    }

    prove every habit: Habit {
      has_new_mistake(habit, revision, style)
        or not habit.signs_in(entry, style).any(sign => sign is :slipped(_))
    }

    @record(entry, style)
  }
}

pub fn Notebook.has_list_endings(self) -> Bool {
  // It's true just when there's something for forget_list_endings to erase.
  claim result == not @is_without_list_endings(self)

  @score(:last_item) != Score {} or @trail(:other_list_style) != Trail()
}

// How she ended lists under one style says nothing about how she'll do under the other.
pub fn Notebook.forget_list_endings(edit self) {
  claim @is_without_list_endings(old self)

  _ = @trails.swap_remove(:other_list_style)
  _ = @scores.swap_remove(:last_item)
}
