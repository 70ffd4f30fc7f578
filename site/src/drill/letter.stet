// A letter that's punctuated one sentence at a time.
import json { Json }
import random
import time { Date }
import ../grammar/marking { Attempt, Score }
import ../grammar/role { ListStyle }
import ../grammar/sentence { Gap }
import ../habits/notebook { Notebook }
import ../phrasebook/plan { Plan }
import ../phrasebook/topic { Topic }
import ./chooser { choose_sentence }

pub type Letter {
  pub readonly topic: Topic,
  seed: Int,
  pub readonly date: Date,
  finished: List<Attempt> = [],
  // The score of the finished sentences.
  pub readonly score: Score = Score {},
  // This is none once the letter is complete.
  pub readonly current: Attempt? = none,
  pub readonly is_checked: Bool = false,
}

pub Letter is Json

pub fn Letter.new(
  topic: Topic,
  seed: Int,
  date: Date,
  notebook: Notebook,
  style: ListStyle,
) -> Letter {
  claim result.handed_in().is_empty() and not result.is_checked and result.score == Score {}

  var letter = Letter { topic, seed, date }
  letter.current = letter.next_attempt(notebook, style)
  letter
}

pub fn Letter.plan(self) -> Plan { @topic.plan(@seed, @date) }

pub fn Letter.finished_count(self) -> Int { @finished.size }

// The sentences that have been checked, just as the writer punctuated them.
pub spec fn Letter.handed_in(self) -> [Attempt] {
  if @is_checked and @current is some(attempt) { @finished + [attempt] } else { @finished }
}

fn Letter.next_attempt(self, notebook: Notebook, style: ListStyle) -> Attempt? {
  plan = @plan()
  point = try plan.points.get(@finished.size)
  var rng = random.stream(@seed, @finished.size + 1)
  Attempt { sentence: choose_sentence(point.lines, @finished, notebook, style, edit rng) }
}

pub fn Letter.toggle(edit self, gap: Gap) {
  claim if old @is_checked { identical(self, old self) }
  claim identical(self, Letter { ..old self, current: @current })

  if not @is_checked and edit @current is some(attempt) { attempt.toggle(gap) }
}

// Returns the attempt that was handed in. A sentence can be handed in only once.
pub fn Letter.check(edit self) -> Attempt? {
  claim result == if old @is_checked { none } else { old @current }
  claim identical(self, Letter { ..old self, is_checked: old @is_checked or result is not none })

  if @is_checked { return none }
  attempt = try @current
  @is_checked = true
  attempt
}

// Moves on from a sentence that has been checked.
pub fn Letter.advance(edit self, notebook: Notebook, style: ListStyle) {
  claim not @is_checked
  claim if not old @is_checked { identical(self, old self) }
  claim @handed_in() == (old self).handed_in()
  claim @is_scored_after(old self, style)

  if not @is_checked { return }
  @is_checked = false
  attempt = @current.take() else return
  @score = @score.plus(attempt.score(style))
  @finished.push(attempt)
  @current = @next_attempt(notebook, style)
}

// Whether the score has gained just that of the sentence that was waiting, marked in this style.
pub spec fn Letter.is_scored_after(self, before: Letter, style: ListStyle) -> Bool {
  if before.is_checked and before.current is some(attempt) {
    @score.right == before.score.right + attempt.score(style).right
      and @score.total == before.score.total + attempt.score(style).total
  } else {
    @score == before.score
  }
}

// The checked sentences as they'll be sent. That's in today's style, whenever they were written.
pub fn Letter.fair_copy(self, style: ListStyle) -> List<Attempt> {
  // It has every one of them, in order, with its mistakes mended and its optional commas kept.
  claim result.size == @handed_in().size
  claim every at, attempt in @handed_in() { result[at].is_correction_of(attempt, style) }

  var attempts = @finished.map(attempt => attempt.corrected(style))
  if @is_checked and @current is some(attempt) { attempts.push(attempt.corrected(style)) }
  attempts
}
