// Everything that the page remembers, and each thing that the writer can do to it.
import json { Json }
import time { Date }
import ../grammar/pair { Contrast }
import ../grammar/role { ListStyle }
import ../grammar/sentence { Gap }
import ../habits/notebook { Notebook }
import ../phrasebook/topic { Topic }
import ./letter { Letter }
import ./round { Place, Round }

pub type Desk {
  pub readonly style: ListStyle,
  pub readonly letter: Letter,
  pub readonly notebook: Notebook = Notebook(),
  pub readonly round: Round? = none,
  pub readonly letters_sent: Int = 0,
}

pub Desk is Json

pub fn Desk.new(style: ListStyle, seed: Int, today: Date) -> Desk {
  Desk { style, letter: Letter(:trip, seed, today, Notebook(), style) }
}

// Work that was checked in the old style is put away first. So no answer is marked again under a
// style that it wasn't written for, and no mark in the old style stays on the screen.
pub fn Desk.set_style(edit self, style: ListStyle) {
  claim @style == style
  claim if style != old @style {
    not @letter.is_checked and not (@round is some(round) and round.is_checked)
  }

  if style == @style { return }
  @next_sentence()
  @next_pair()
  @notebook.forget_list_endings()
  @style = style
}

pub fn Desk.toggle_in_letter(edit self, gap: Gap) { @letter.toggle(gap) }

pub fn Desk.check_sentence(edit self) {
  if @letter.check() is some(attempt) { @notebook.record(attempt, @style) }
}

pub fn Desk.next_sentence(edit self) { @letter.advance(@notebook, @style) }

// Does nothing until the letter on the desk is complete.
pub fn Desk.next_letter(edit self, topic: Topic, seed: Int, today: Date) {
  if @letter.current is not none { return }
  @letters_sent += 1
  @letter = Letter(topic, seed, today, @notebook, @style)
}

// A round of the same kind that was left unfinished is taken up again.
pub fn Desk.start_round(edit self, contrast: Contrast, seed: Int, today: Date) {
  if @round is some(round) and round.contrast == contrast and round.current() is not none { return }
  @round = Round(contrast, seed, today)
}

pub fn Desk.toggle_in_pair(edit self, place: Place, gap: Gap) {
  if edit @round is some(round) { round.toggle(place, gap) }
}

pub fn Desk.check_pair(edit self) {
  if edit @round is some(round) and round.check() is some(twins) {
    @notebook.record(twins.top, @style)
    @notebook.record(twins.bottom, @style)
  }
}

pub fn Desk.next_pair(edit self) {
  if edit @round is some(round) { round.advance(@style) }
}

pub fn Desk.end_round(edit self) { @round = none }
