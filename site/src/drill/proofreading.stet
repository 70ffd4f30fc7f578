// A teacher's draft, which is proofread as a whole and checked once.
import json { Json }
import random
import time { Date }
import ../grammar/marking { Attempt }
import ../grammar/revision { Revision, Tally }
import ../grammar/role { ListStyle }
import ../grammar/sentence { Gap }
import ../habits/habit { Habit }
import ../habits/notebook { Notebook }
import ../phrasebook/plan { Plan }
import ../phrasebook/topic { Topic }
import ./teacher { write_draft }

pub type Proofreading {
  pub readonly topic: Topic,
  seed: Int,
  pub readonly date: Date,
  pub readonly revisions: List<Revision>,
  pub readonly is_checked: Bool = false,
}

pub Proofreading is Json

pub fn Proofreading.new(
  topic: Topic,
  seed: Int,
  date: Date,
  notebook: Notebook,
  style: ListStyle,
) -> Proofreading {
  claim not result.is_checked and result.topic == topic
  claim every revision in result.revisions { revision.attempt == revision.as_drafted() }

  var rng = random.stream(seed, 1)
  attempts = write_draft(topic.plan(seed, date), notebook, style, edit rng)
  Proofreading { topic, seed, date, revisions: attempts.map(attempt => Revision(attempt)) }
}

pub fn Proofreading.plan(self) -> Plan { @topic.plan(@seed, @date) }

pub fn Proofreading.toggle(edit self, sentence: Int, gap: Gap) {
  claim if old @is_checked { identical(self, old self) }
  claim identical(self, Proofreading { ..old self, revisions: @revisions })

  // Her taps never change what the draft had, or any other sentence.
  claim @revisions.size == old @revisions.size
  claim every at, before in old @revisions {
    @revisions[at].as_drafted() == before.as_drafted()
      and (at == sentence or @revisions[at] == before)
  }

  if not @is_checked and edit @revisions.get(sentence) is some(revision) {
    revision.attempt.toggle(gap)
  }
}

// Returns false if it had been checked already.
pub fn Proofreading.check(edit self) -> Bool {
  claim result == not old @is_checked
  claim identical(self, Proofreading { ..old self, is_checked: true })

  not replace(edit @is_checked, true)
}

// Returns none for a draft that has been checked, so that it's never marked again.
pub fn Proofreading.in_other_style(self) -> Proofreading? {
  claim is_restyled(result, self)

  if @is_checked { return none }
  Proofreading { ..self, revisions: @revisions.map(revision => revision.in_other_style()) }
}

pub spec fn is_restyled(after: Proofreading?, before: Proofreading) -> Bool {
  draft = after else return before.is_checked
  not before.is_checked
    and identical(draft, Proofreading { ..before, revisions: draft.revisions })
    and draft.revisions.size == before.revisions.size
    and every at, revision in before.revisions { draft.revisions[at].is_restyled_from(revision) }
}

pub fn Proofreading.tally(self, style: ListStyle) -> Tally {
  claim result.caught == @revisions.sum(revision => revision.places_that_are(:caught, style))
  claim result.missed == @revisions.sum(revision => revision.places_that_are(:missed, style))
  claim result.added == @revisions.sum(revision => revision.places_that_are(:added, style))

  // Caught and missed add up to the draft's errors.
  claim result.caught + result.missed == @revisions.sum(revision => revision.errors_in_draft(style))

  // The letter is right just when none is missed or added.
  claim (result.missed == 0 and result.added == 0)
    == every revision in @revisions { revision.attempt.is_punctuated_well(style) }

  // She's told that the draft had no errors just when that's so.
  claim (result.caught + result.missed == 0)
    == every revision in @revisions { revision.as_drafted().is_punctuated_well(style) }

  var total = Tally {}
  for at, revision in @revisions {
    invariant total.caught == @revisions[..at].sum(done => done.places_that_are(:caught, style))
    invariant total.missed == @revisions[..at].sum(done => done.places_that_are(:missed, style))
    invariant total.added == @revisions[..at].sum(done => done.places_that_are(:added, style))
    invariant total.caught >= 0 and total.missed >= 0 and total.added >= 0
    invariant total.caught + total.missed
      == @revisions[..at].sum(done => done.errors_in_draft(style))
    invariant (total.missed + total.added == 0)
      == every done in @revisions[..at] { done.attempt.is_punctuated_well(style) }
    invariant (total.caught + total.missed == 0)
      == every done in @revisions[..at] { done.as_drafted().is_punctuated_well(style) }

    tally = revision.tally(style)
    total.caught += tally.caught
    total.missed += tally.missed
    total.added += tally.added
  }

  total
}

pub fn Proofreading.fair_copy(self, style: ListStyle) -> List<Attempt> {
  // It has every sentence, in order, with its errors mended and its optional commas as she left
  // them.
  claim result.size == @revisions.size
  claim every at, revision in @revisions { result[at].is_correction_of(revision.attempt, style) }

  @revisions.map(revision => revision.attempt.corrected(style))
}

// The known habits that her changes are more examples of, each once.
pub fn Proofreading.habits_shown(self, notebook: Notebook, style: ListStyle) -> List<Habit> {
  shown = @revisions.flat_map(revision => notebook.habits_shown_by(:proofread(revision), style))
  Habit.all.filter(habit => shown.has(habit))
}
