// Everything that the page remembers, and each thing that the writer can do to it.
import json { Json }
import time { Date }
import ../grammar/kind { Kind }
import ../grammar/pair { Contrast }
import ../grammar/revision { Tally }
import ../grammar/role { ListStyle }
import ../grammar/sentence { Gap }
import ../habits/notebook { Notebook }
import ../phrasebook/topic { Topic }
import ./letter { Letter }
import ./proofreading { Proofreading, is_restyled }
import ./round { Position, Round }

const results_kept = 10

// How one draft went, on the day that she checked it.
pub data Result { date: Date, topic: Topic, tally: Tally }
pub Result is Json

pub type Desk {
  pub readonly style: ListStyle,
  pub readonly letter: Letter,
  pub readonly notebook: Notebook = Notebook(),
  pub readonly round: Round? = none,
  pub readonly letters_sent: Int = 0,
  pub readonly proofreading: Proofreading? = none,
  // The newest is first.
  pub readonly results: List<Result> = [],
}
  claim every method except [set_style, forget_and_set_style] { @style == old @style }
  // Nothing else adds to the writer's record, or shows her marks without adding to it.
  claim every method except [check_sentence, check_pair, check_draft, forget_and_set_style] {
    identical(@notebook, old @notebook)
  }
  claim every method except [check_sentence] { old @letter.is_checked or not @letter.is_checked }
  claim every method except [check_pair] { (old self).is_pair_checked() or not @is_pair_checked() }
  // A sentence that has been checked stays in the letter until she starts the next one.
  claim every method except [check_sentence, next_letter] {
    @letter.handed_in() == (old self).letter.handed_in()
  }
  // Past results stand, and no step in a letter or a round touches the draft.
  claim every method except [check_draft] { @results == old @results }
  claim every method except [
    start_draft,
    toggle_in_draft,
    check_draft,
    set_style,
    forget_and_set_style,
  ] { identical(@proofreading, old @proofreading) }

pub Desk is Json

pub fn Desk.new(style: ListStyle, seed: Int, today: Date) -> Desk {
  claim result.style == style

  Desk { style, letter: Letter(:trip, seed, today, Notebook(), style) }
}

spec fn Desk.is_pair_checked(self) -> Bool { @round is some(round) and round.is_checked }

// Whether changing to this style would cost the writer her record for the ends of lists.
pub fn Desk.must_ask_before(self, style: ListStyle) -> Bool {
  style != @style and @notebook.has_list_endings()
}

// Does nothing if she has to be asked first.
pub fn Desk.set_style(edit self, style: ListStyle) {
  claim if style == old @style or (old self).notebook.has_list_endings() {
    identical(self, old self)
  } else {
    @is_restyled_from(old self, style)
  }

  if style == @style or @must_ask_before(style) { return }
  @next_sentence()
  @next_pair()
  @proofreading = @proofreading?.in_other_style()
  @style = style
}

pub fn Desk.forget_and_set_style(edit self, style: ListStyle) {
  claim if style == old @style {
    identical(self, old self)
  } else {
    @is_restyled_from(old self, style) and @notebook.is_without_list_endings(old @notebook)
  }

  if style == @style { return }
  @notebook.forget_list_endings()
  @set_style(style)
}

// Work that was checked in the old style is put away first. So no answer is marked again under a
// style that it wasn't written for, and no mark in the old style stays on the screen.
spec fn Desk.is_restyled_from(self, before: Desk, style: ListStyle) -> Bool {
  spec has_restyled_draft = match before.proofreading {
    some(draft) => is_restyled(@proofreading, draft)
    none => @proofreading is none
  }

  @style == style
    and @has_put_sentence_away(before)
    and @has_put_pair_away(before)
    and has_restyled_draft
}

pub fn Desk.toggle_in_letter(edit self, gap: Gap) { @letter.toggle(gap) }

pub fn Desk.check_sentence(edit self) {
  // A sentence is recorded the first time that it's checked, in the office's style.
  claim if not old @letter.is_checked and old @letter.current is some(attempt) {
    @letter.is_checked
      and @letter.handed_in() == (old self).letter.handed_in() + [attempt]
      and @notebook.follows(old @notebook, :written(attempt), @style)
  } else {
    identical(self, old self)
  }

  if @letter.check() is some(attempt) { @notebook.record(:written(attempt), @style) }
}

pub fn Desk.next_sentence(edit self) {
  claim @has_put_sentence_away(old self)

  @letter.advance(@notebook, @style)
}

// The letter has all that it had, and a sentence that was checked is scored in its own style.
spec fn Desk.has_put_sentence_away(self, before: Desk) -> Bool {
  not @letter.is_checked
    and @letter.handed_in() == before.letter.handed_in()
    and @letter.is_scored_after(before.letter, before.style)
}

pub fn Desk.next_letter(edit self, topic: Topic, seed: Int, today: Date) {
  // A letter is never replaced before it's complete.
  claim if old @letter.current is not none { identical(self, old self) }

  if @letter.current is not none { return }
  @letters_sent += 1
  @letter = Letter(topic, seed, today, @notebook, @style)
}

// A round of the same kind that was left unfinished is taken up again.
pub fn Desk.start_round(edit self, contrast: Contrast, seed: Int, today: Date, marks: [Kind] = []) {
  if @round is some(round) and round.contrast == contrast and round.current() is not none { return }
  @round = Round(contrast, seed, today, marks: marks)
}

pub fn Desk.toggle_in_pair(edit self, position: Position, gap: Gap) {
  if edit @round is some(round) { round.toggle(position, gap) }
}

pub fn Desk.check_pair(edit self) {
  // Both sentences are recorded the first time that they're checked, in the office's style.
  claim if not (old self).is_pair_checked() and old @round?.current() is some(twins) {
    @is_pair_checked() and any halfway: Notebook {
      halfway.follows(old @notebook, :written(twins.top), @style)
        and @notebook.follows(halfway, :written(twins.bottom), @style)
    }
  } else {
    identical(self, old self)
  }

  if edit @round is some(round) and round.check() is some(twins) {
    @notebook.record(:written(twins.top), @style)
    @notebook.record(:written(twins.bottom), @style)
  }
}

pub fn Desk.next_pair(edit self) {
  claim @has_put_pair_away(old self)

  if edit @round is some(round) { round.advance(@style) }
}

spec fn Desk.has_put_pair_away(self, before: Desk) -> Bool {
  earlier = before.round else return @round is none
  @round is some(round) and round.is_advanced_from(earlier, before.style)
}

pub fn Desk.end_round(edit self) { @round = none }

pub fn Desk.start_draft(edit self, topic: Topic, seed: Int, today: Date) {
  claim identical(self, Desk { ..old self, proofreading: @proofreading })

  // A draft is never replaced before it's checked.
  claim if old @proofreading is some(draft) and not draft.is_checked { identical(self, old self) }
  claim @proofreading is some(draft) and not draft.is_checked

  if @proofreading is some(draft) and not draft.is_checked { return }
  @proofreading = Proofreading(topic, seed, today, @notebook, @style)
}

pub fn Desk.toggle_in_draft(edit self, sentence: Int, gap: Gap) {
  claim identical(self, Desk { ..old self, proofreading: @proofreading })
  claim @proofreading?.is_checked == old @proofreading?.is_checked

  if edit @proofreading is some(draft) { draft.toggle(sentence, gap) }
}

pub fn Desk.check_draft(edit self, today: Date) {
  claim identical(@letter, old @letter) and identical(@round, old @round)

  // A draft is recorded the first time that it's checked, in the office's style.
  claim if old @proofreading is some(draft) and not draft.is_checked {
    @proofreading is some(checked)
      and checked.is_checked
      and checked.revisions == draft.revisions
      and @notebook.follows_all(old @notebook, draft.revisions, @style)
      and @results
        == [Result { date: today, topic: draft.topic, tally: draft.tally(@style) }]
          + (old @results)[..min(old @results.size, 9)]
  } else {
    identical(self, old self)
  }

  if edit @proofreading is some(draft) and draft.check() {
    @notebook.record_revisions(draft.revisions, @style)
    @results.insert(0, Result { date: today, topic: draft.topic, tally: draft.tally(@style) })
    @results.truncate(results_kept)
  }
}
