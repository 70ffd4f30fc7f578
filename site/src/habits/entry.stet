// A sentence as it's entered in the notebook.
import ../grammar/marking { Attempt }
import ../grammar/revision { Revision }
import ../grammar/sentence { Decision, Gap }

// She either punctuated it herself, or proofread it in a teacher's draft.
pub type Entry = written(Attempt) | proofread(Revision)

// The sentence as she handed it in.
pub fn Entry.attempt(self) -> read Attempt {
  match self {
    :written(attempt) => attempt
    :proofread(revision) => revision.attempt
  }
}

// Whether she has left this place as a draft had it. A pair is changed if either gap is. In a
// sentence that she wrote, every place is hers.
pub fn Entry.is_untouched(self, decision: Decision) -> Bool {
  claim result
    == (self is :proofread(revision) and every gap: Gap {
      if decision.covers(gap) {
        revision.drafted.has(gap) == revision.attempt.commas.has(gap)
      }
    })

  (opening, closing) = (decision.gap, decision.closing else decision.gap)
  self is :proofread(revision)
    and revision.drafted.has(opening) == revision.attempt.commas.has(opening)
    and revision.drafted.has(closing) == revision.attempt.commas.has(closing)
}
