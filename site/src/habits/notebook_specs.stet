// The terms that the notebook's claims are stated in. Nothing here runs.
part of notebook

// Whether no count has gone down.
spec fn Notebook.keeps_all_of(self, before: Notebook) -> Bool {
  spec keeps_trails = every habit: Habit {
    @trail(habit).slip_count >= before.trail(habit).slip_count
      and @trail(habit).resisted_count >= before.trail(habit).resisted_count
  }

  keeps_trails and every role: Role {
    @score(role).right >= before.score(role).right
      and @score(role).total >= before.score(role).total
  }
}

// Whether this is the notebook that came before, with this sentence entered in it once.
pub spec fn Notebook.follows(self, before: Notebook, entry: Entry, style: ListStyle) -> Bool {
  opaque

  spec counted = entry.attempt()
    .rulings(style)
    .filter(ruling => ruling.verdict.is_mistake or not entry.is_untouched(ruling.decision))
  @has_scored(before, counted) and every habit: Habit { @has_noted(before, habit, entry, style) }
}

// Whether this is the notebook that came before, with each of these entered in it once.
pub spec fn Notebook.follows_all(
  self,
  before: Notebook,
  revisions: [Revision],
  style: ListStyle,
) -> Bool {
  last = revisions.last() else return identical(self, before)
  any halfway: Notebook {
    halfway.follows_all(before, revisions[..revisions.size - 1], style)
      and @follows(halfway, :proofread(last), style)
  }
}

// Whether the habit's trail has gained just the signs in this sentence.
spec fn Notebook.has_noted(
  self,
  before: Notebook,
  habit: Habit,
  entry: Entry,
  style: ListStyle,
) -> Bool {
  habit.signs_in(entry, style) returns _
    and @trail(habit)
      .follows_all(before.trail(habit), habit.signs_in(entry, style), entry.attempt())
}

// Whether the scores have gained one point for each of these rulings, and nothing else.
spec fn Notebook.has_scored(self, before: Notebook, rulings: [Ruling]) -> Bool {
  every role: Role {
    @score(role).total
        == before.score(role).total + rulings.count(ruling => ruling.decision.role == role)
      and @score(role).right
        == before.score(role).right
          + rulings.count(ruling => ruling.decision.role == role and not ruling.verdict.is_mistake)
  }
}

// Whether this kind of place had a mark or earns one now, and she does nothing to clear it.
spec fn Notebook.owes_mark(self, habit: Habit, kind: Kind, entry: Entry, style: ListStyle) -> Bool {
  (@trail(habit).marks.has(kind) or slips_at(habit, kind, entry, style))
    and not goes_against(habit, kind, entry, style)
}

spec fn slips_at(habit: Habit, kind: Kind, entry: Entry, style: ListStyle) -> Bool {
  any sign in habit.signs_in(entry, style) {
    sign is :slipped(decision) and kind_of(entry.attempt().sentence, decision) == kind
  }
}

// Whether she herself gets right some place of this kind, where the habit would be wrong.
spec fn goes_against(habit: Habit, kind: Kind, entry: Entry, style: ListStyle) -> Bool {
  any decision in entry.attempt().sentence.decisions() {
    kind_of(entry.attempt().sentence, decision) == kind
      and habit.is_trap(entry.attempt().sentence, decision, style)
      and entry.attempt().is_acceptable_for(decision, style)
      and not entry.is_untouched(decision)
  }
}

// Whether she changed a gap, at some place that this habit is about.
pub spec fn is_changed_for(habit: Habit, revision: Revision, style: ListStyle) -> Bool {
  any decision in revision.attempt.sentence.decisions() {
    habit.predicts(revision.attempt.sentence, decision, style) is not none and any gap: Gap {
      decision.covers(gap) and revision.drafted.has(gap) != revision.attempt.commas.has(gap)
    }
  }
}

// Whether some place has this habit's mistake now, and didn't have it in the draft.
pub spec fn has_new_mistake(habit: Habit, revision: Revision, style: ListStyle) -> Bool {
  any decision in revision.attempt.sentence.decisions() {
    habit.has_mistake_at(decision, revision.attempt, style)
      and not habit.has_mistake_at(decision, revision.as_drafted(), style)
  }
}

// Whether this is the notebook that came before, less its record for the ends of lists.
pub spec fn Notebook.is_without_list_endings(self, before: Notebook) -> Bool {
  spec keeps_other_trails = every habit: Habit {
    @trail(habit) == if habit == :other_list_style { Trail() } else { before.trail(habit) }
  }

  keeps_other_trails and every role: Role {
    @score(role) == if role == :last_item { Score {} } else { before.score(role) }
  }
}
