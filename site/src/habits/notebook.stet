// What the page has learned about the writer.
import json { Json }
import ../grammar/kind { Kind, kind_of }
import ../grammar/marking { Attempt, Ruling, Score }
import ../grammar/revision { Revision }
import ../grammar/role { ListStyle, Role }
import ../grammar/sentence { Gap }
import ./entry { Entry }
import ./habit { Habit }
import ./trail { Standing, Trail }

pub type Notebook { trails: Map<Habit, Trail> = Map(), scores: Map<Role, Score> = Map() }
  // No other method erases anything, and app.stet claims that this one takes a yes.
  claim every method except [forget_list_endings] { @keeps_all_of(old self) }

pub Notebook is Json

spec fn Notebook.keeps_all_of(self, before: Notebook) -> Bool {
  spec keeps_trails = every habit: Habit {
    @trail(habit).slip_count >= before.trail(habit).slip_count
      and @trail(habit).resisted_count >= before.trail(habit).resisted_count
  }

  keeps_trails and every role: Role {
    @score(role).right >= before.score(role).right
      and @score(role).total >= before.score(role).total
  }
}

pub fn Notebook.new() -> Notebook { Notebook {} }

pub fn Notebook.trail(self, habit: Habit) -> Trail { @trails.get(habit) else Trail() }

pub fn Notebook.score(self, role: Role) -> Score { @scores.get(role) else Score {} }

pub fn Notebook.habits_that_are(self, standing: Standing) -> List<Habit> {
  Habit.all.filter(habit => @trail(habit).standing() == standing)
}

// The known habits that this sentence is one more example of.
pub fn Notebook.habits_shown_by(self, entry: Entry, style: ListStyle) -> List<Habit> {
  // She's never reminded of a habit under a sentence that she got right.
  claim if entry.attempt().is_punctuated_well(style) { result.is_empty() }
  claim every habit in result { @trail(habit).is_found }

  @habits_that_are(:found)
    .filter(habit => habit.signs_in(entry, style).any(sign => sign is :slipped(_)))
}

// In a draft, an error that she left alone counts as wrong, and nothing else that she left alone
// counts at all.
pub fn Notebook.record(edit self, entry: Entry, style: ListStyle) {
  claim @follows(old self, entry, style)

  // A habit that she didn't slip into gains nothing.
  claim every habit: Habit {
    if not habit.signs_in(entry, style).any(sign => sign is :slipped(_)) {
      @trail(habit).is_no_worse_than((old self).trail(habit))
    }
  }

  // A sentence that's punctuated well is never held against the writer.
  claim every habit: Habit {
    if entry.attempt().is_punctuated_well(style) {
      @trail(habit).is_no_worse_than((old self).trail(habit))
    }
  }

  // A wrong answer never takes a mark away. That takes a right one, where the habit would be wrong.
  claim every habit: Habit {
    if @trail(habit).marks.size < (old self).trail(habit).marks.size {
      any decision in entry.attempt().sentence.decisions() {
        habit.is_trap(entry.attempt().sentence, decision, style)
          and entry.attempt().is_acceptable_for(decision, style)
      }
    }
  }

  // From a slip until she goes against the habit at that kind of place, the kind has a mark. So all
  // that while the rule is never called given up, or one that she doesn't seem to have.
  claim every habit: Habit {
    every kind: Kind {
      if ((old self).trail(habit).marks.has(kind) or slips_at(habit, kind, entry, style))
          and not goes_against(habit, kind, entry, style) {
        @trail(habit).marks.has(kind) and @trail(habit).standing() is :suspected | :found
      }
    }
  }

  for at, habit in Habit.all {
    invariant every other: Habit {
      if Int(other) < at {
        @has_noted(old self, other, entry, style)
      } else {
        @trail(other) == (old self).trail(other)
      }
    }

    invariant every other: Habit {
      every kind: Kind {
        if Int(other) < at
            and ((old self).trail(other).marks.has(kind) or slips_at(other, kind, entry, style))
            and not goes_against(other, kind, entry, style) {
          @trail(other).marks.has(kind)
        }
      }
    }

    signs = habit.signs_in(entry, style)
    if not signs.is_empty() {
      @trails.get_or_insert(habit, Trail()).add_all(signs, entry.attempt())
    }
  }

  rulings = entry.attempt()
    .rulings(style)
    .filter(ruling => ruling.verdict.is_mistake or not entry.is_untouched(ruling.decision))
  for at, ruling in rulings {
    invariant @has_scored(old self, rulings[..at])

    edit score = @scores.get_or_insert(ruling.decision.role, Score {})
    score.total += 1
    if not ruling.verdict.is_mistake { score.right += 1 }
  }
}

spec fn slips_at(habit: Habit, kind: Kind, entry: Entry, style: ListStyle) -> Bool {
  any sign in habit.signs_in(entry, style) {
    sign is :slipped(decision) and kind_of(entry.attempt().sentence, decision) == kind
  }
}

// Whether she herself gets right some place of this kind, where the habit would be wrong.
spec fn goes_against(habit: Habit, kind: Kind, entry: Entry, style: ListStyle) -> Bool {
  any decision in entry.attempt().sentence.decisions() {
    kind_of(entry.attempt().sentence, decision) == kind
      and habit.is_trap(entry.attempt().sentence, decision, style)
      and entry.attempt().is_acceptable_for(decision, style)
      and not entry.is_untouched(decision)
  }
}

// Whether this is the notebook that came before, with this sentence entered in it once.
pub spec fn Notebook.follows(self, before: Notebook, entry: Entry, style: ListStyle) -> Bool {
  opaque

  spec counted = entry.attempt()
    .rulings(style)
    .filter(ruling => ruling.verdict.is_mistake or not entry.is_untouched(ruling.decision))
  @has_scored(before, counted) and every habit: Habit { @has_noted(before, habit, entry, style) }
}

// Enters a letter that she has proofread, one sentence after another.
pub fn Notebook.record_revisions(edit self, revisions: [Revision], style: ListStyle) {
  claim @follows_all(old self, revisions, style)

  // A place that she left as the draft had it never gives a habit a mark or takes one away.
  claim every habit: Habit {
    if not revisions.any(revision => is_changed_for(habit, revision, style)) {
      @trail(habit) == (old self).trail(habit)
    }
  }

  // No rule gets a mark for a mistake that the draft had already made.
  claim every habit: Habit {
    if not revisions.any(revision => has_new_mistake(habit, revision, style)) {
      @trail(habit).is_no_worse_than((old self).trail(habit))
    }
  }

  for at, revision in revisions {
    invariant every habit: Habit {
      if not revisions[..at].any(done => is_changed_for(habit, done, style)) {
        @trail(habit) == (old self).trail(habit)
      }
    }

    entry = Entry.proofread(revision)
    prove every habit: Habit {
      is_changed_for(habit, revision, style) or habit.signs_in(entry, style).is_empty()
    }

    prove every habit: Habit {
      has_new_mistake(habit, revision, style)
        or not habit.signs_in(entry, style).any(sign => sign is :slipped(_))
    }

    @record(entry, style)
  }
}

// Whether this is the notebook that came before, with each of these entered in it once.
pub spec fn Notebook.follows_all(
  self,
  before: Notebook,
  revisions: [Revision],
  style: ListStyle,
) -> Bool {
  last = revisions.last() else return identical(self, before)
  any halfway: Notebook {
    halfway.follows_all(before, revisions[..revisions.size - 1], style)
      and @follows(halfway, :proofread(last), style)
  }
}

// Whether she changed a gap, at some place that this habit is about.
pub spec fn is_changed_for(habit: Habit, revision: Revision, style: ListStyle) -> Bool {
  any decision in revision.attempt.sentence.decisions() {
    habit.predicts(revision.attempt.sentence, decision, style) is not none and any gap: Gap {
      decision.covers(gap) and revision.drafted.has(gap) != revision.attempt.commas.has(gap)
    }
  }
}

// Whether some place has this habit's mistake now, and didn't have it in the draft.
pub spec fn has_new_mistake(habit: Habit, revision: Revision, style: ListStyle) -> Bool {
  any decision in revision.attempt.sentence.decisions() {
    habit.has_mistake_at(decision, revision.attempt, style)
      and not habit.has_mistake_at(decision, revision.as_drafted(), style)
  }
}

spec fn Notebook.has_noted(
  self,
  before: Notebook,
  habit: Habit,
  entry: Entry,
  style: ListStyle,
) -> Bool {
  habit.signs_in(entry, style) returns _
    and @trail(habit)
      .follows_all(before.trail(habit), habit.signs_in(entry, style), entry.attempt())
}

spec fn Notebook.has_scored(self, before: Notebook, rulings: [Ruling]) -> Bool {
  every role: Role {
    @score(role).total
        == before.score(role).total + rulings.count(ruling => ruling.decision.role == role)
      and @score(role).right
        == before.score(role).right
          + rulings.count(ruling => ruling.decision.role == role and not ruling.verdict.is_mistake)
  }
}

pub fn Notebook.has_list_endings(self) -> Bool {
  // It's true just when there's something for forget_list_endings to erase.
  claim result == not @is_without_list_endings(self)

  @score(:last_item) != Score {} or @trail(:other_list_style) != Trail()
}

// How she ended lists under one style says nothing about how she'll do under the other.
pub fn Notebook.forget_list_endings(edit self) {
  claim @is_without_list_endings(old self)

  _ = @trails.swap_remove(:other_list_style)
  _ = @scores.swap_remove(:last_item)
}

pub spec fn Notebook.is_without_list_endings(self, before: Notebook) -> Bool {
  spec keeps_other_trails = every habit: Habit {
    @trail(habit) == if habit == :other_list_style { Trail() } else { before.trail(habit) }
  }

  keeps_other_trails and every role: Role {
    @score(role) == if role == :last_item { Score {} } else { before.score(role) }
  }
}
