// Marks a writer's commas, one decision at a time.
import json { Json }
import ./role { ListStyle, Need }
import ./sentence { Decision, Gap, Sentence }

// What the writer did at one decision. Only a pair can be half done.
pub type Answer = no_comma | comma | opening_only | closing_only

pub table Verdict | is_mistake: Bool {
  right           | false
  your_choice     | false
  missing         | true
  needless        | true
  half_pair       | true
}

pub table verdict_for(need: Need, answer: Answer) -> Verdict {
  :optional  | _         => :your_choice
  :required  | :comma    => :right
  :required  | :no_comma => :missing
  :required  | _         => :half_pair
  :forbidden | :no_comma => :right
  :forbidden | _         => :needless
}

pub data Ruling { decision: Decision, answer: Answer, verdict: Verdict }

// A sentence, and the commas that the writer has put in it.
pub data Attempt { sentence: Sentence, commas: List<Gap> = [] }
pub Attempt is Json

pub fn Attempt.toggle(edit self, gap: Gap) {
  claim @sentence == old @sentence
  claim if @sentence.has_gap(gap) { @commas.has(gap) != old @commas.has(gap) }
  claim every other: Gap { other == gap or @commas.has(other) == old @commas.has(other) }

  if @commas.has(gap) {
    @commas.retain(other => other != gap)
  } else if @sentence.has_gap(gap) {
    @commas.push(gap)
  }
}

// Sets the commas at one decision.
pub fn Attempt.put(edit self, decision: Decision, answer: Answer) {
  @commas.retain(gap => not decision.covers(gap))
  if answer is :comma | :opening_only { @commas.push(decision.gap) }
  if answer is :comma | :closing_only and decision.closing is some(gap) { @commas.push(gap) }
}

fn Attempt.answer_to(self, decision: Decision) -> Answer {
  match (@commas.has(decision.gap), @commas.has(decision.closing else decision.gap)) {
    (true, true) => :comma
    (true, false) => :opening_only
    (false, true) => :closing_only
    (false, false) => :no_comma
  }
}

pub fn Attempt.ruling_on(self, decision: Decision, style: ListStyle) -> Ruling {
  answer = @answer_to(decision)
  Ruling { decision, answer, verdict: verdict_for(decision.role.need(style), answer) }
}

// The decisions that are scored and explained: all but the routine gaps that were left alone.
pub fn Attempt.rulings(self, style: ListStyle) -> List<Ruling> {
  // An optional comma is never marked wrong, whether it's there or not.
  claim every ruling in result {
    every gap in @sentence.gaps() {
      if ruling.decision.covers(gap) and @sentence.role_at(gap).need(style) == :optional {
        not ruling.verdict.is_mistake
      }
    }
  }

  // Every comma that's needed or was put in gets a ruling, and so an explanation.
  claim every gap in @sentence.gaps() {
    if @commas.has(gap) or @sentence.role_at(gap).need(style) == :required {
      result.any(ruling => ruling.decision.covers(gap))
    }
  }

  // There's a mistake just when a comma that's needed is missing, or one is where none may go.
  claim result.all(ruling => not ruling.verdict.is_mistake) == @is_punctuated_well(style)

  // Each ruling is on one of the sentence's decisions, and its verdict is true of the gaps there.
  claim every ruling in result {
    @sentence.decisions().has(ruling.decision) and @deserves(ruling.decision, ruling.verdict, style)
  }

  // Only a routine gap that was left alone goes without a ruling.
  claim result == @sentence.decisions()
    .filter(decision => @is_scored(decision))
    .map(decision => @ruling_on(decision, style))

  // No gap gets two rulings, so a pair can't be two mistakes.
  claim every later in 0..result.size {
    every earlier in 0..later {
      result[earlier].decision.is_apart_from(result[later].decision)
    }
  }

  decisions = @sentence.decisions()
  prove every decision in decisions {
    @ruling_on(decision, style).verdict.is_mistake
        == not (@is_acceptable_at(decision.gap, style)
          and @is_acceptable_at(decision.closing else decision.gap, style))
      and @sentence.has_gap(decision.closing else decision.gap)
  } by {
    // This is what ties the verdicts to the gap-by-gap definition of a well punctuated sentence.
    ruling_agrees_with_gaps(self, decision, style)
  }

  decisions
    .filter(decision => not decision.role.is_routine() or @commas.has(decision.gap))
    .map(decision => @ruling_on(decision, style))
}

// Goes gap by gap and knows nothing of pairs or verdicts, so that the marking can be held to it.
pub spec fn Attempt.is_punctuated_well(self, style: ListStyle) -> Bool {
  every gap in @sentence.gaps() { @is_acceptable_at(gap, style) }
}

pub spec fn Attempt.is_acceptable_at(self, gap: Gap, style: ListStyle) -> Bool {
  @sentence.has_gap(gap) and match @sentence.role_at(gap).need(style) {
    :required => @commas.has(gap)
    :forbidden => not @commas.has(gap)
    :optional => true
  }
}

// What each verdict tells the writer, in terms of the commas that she put in.
spec fn Attempt.deserves(self, decision: Decision, verdict: Verdict, style: ListStyle) -> Bool {
  spec need = decision.role.need(style)
  spec (opens, closes) =
    (@commas.has(decision.gap), @commas.has(decision.closing else decision.gap))
  match verdict {
    :your_choice => need == :optional
    :right => need != :optional and @is_acceptable_for(decision, style)
    :missing => need == :required and not opens and not closes
    :needless => need == :forbidden and (opens or closes)
    :half_pair => need == :required and opens != closes
  }
}

pub spec fn Attempt.is_acceptable_for(self, decision: Decision, style: ListStyle) -> Bool {
  @is_acceptable_at(decision.gap, style)
    and @is_acceptable_at(decision.closing else decision.gap, style)
}

pub spec fn Attempt.is_scored(self, decision: Decision) -> Bool {
  not decision.role.is_routine() or @commas.has(decision.gap)
}

pub proof fn ruling_agrees_with_gaps(attempt: Attempt, decision: Decision, style: ListStyle) {
  require attempt.sentence.has_gap(decision.gap)
  require decision == attempt.sentence.decision_at(decision.gap)

  spec last = decision.closing else decision.gap
  claim attempt.sentence.has_gap(last)
  claim attempt.ruling_on(decision, style).verdict.is_mistake
    == not (attempt.is_acceptable_at(decision.gap, style) and attempt.is_acceptable_at(last, style))
}

pub proof fn punctuated_well_at_each_decision(
  attempt: Attempt,
  decisions: [Decision],
  style: ListStyle,
) {
  require every gap in attempt.sentence.gaps() { decisions.has(attempt.sentence.decision_at(gap)) }
  require every decision in decisions {
    attempt.sentence.has_gap(decision.gap)
      and decision == attempt.sentence.decision_at(decision.gap)
  }

  claim attempt.is_punctuated_well(style)
    == (decisions.count(decision => not attempt.is_acceptable_for(decision, style)) == 0)

  prove every decision in decisions {
    attempt.sentence.gaps().has(decision.gap)
      and attempt.sentence.gaps().has(decision.closing else decision.gap)
  }
}

// Wherever it stands, a date with a comma after its weekday and round its year is never marked
// wrong, from the gap after the weekday to the gap after the year. A period closes the year too.
pub proof fn a_correct_date_is_never_marked_wrong(attempt: Attempt, at: Int, style: ListStyle) {
  spec phrases = attempt.sentence.phrases

  require 0 <= at and at + 2 < phrases.size
  require phrases[at].tag == :weekday and phrases[at + 1].tag == :date
  require phrases[at + 2].tag == :year
  require every gap in attempt.sentence.gaps() {
    if is_in_date(gap, at) { attempt.commas.has(gap) == (gap.word == 0) }
  }

  claim every ruling in attempt.rulings(style) {
    every gap in attempt.sentence.gaps() {
      if is_in_date(gap, at) and ruling.decision.covers(gap) { not ruling.verdict.is_mistake }
    }
  }
}

spec fn is_in_date(gap: Gap, weekday: Int) -> Bool {
  weekday < gap.phrase <= weekday + 2 or (gap.phrase == weekday + 3 and gap.word == 0)
}

pub fn Attempt.is_right(self, style: ListStyle) -> Bool {
  claim result == @is_punctuated_well(style)

  @rulings(style).all(ruling => not ruling.verdict.is_mistake)
}

// The attempt with its mistakes mended. The writer's choices about optional commas stand.
pub fn Attempt.corrected(self, style: ListStyle) -> Attempt {
  claim result.is_correction_of(self, style)

  commas = @sentence.gaps().filter(gap => match @sentence.role_at(gap).need(style) {
    :required => true
    :optional => @commas.has(gap)
    :forbidden => false
  })

  Attempt { sentence: @sentence, commas }
}

pub spec fn Attempt.is_correction_of(self, original: Attempt, style: ListStyle) -> Bool {
  @sentence == original.sentence and @is_punctuated_well(style) and every gap in @sentence.gaps() {
    if @sentence.role_at(gap).need(style) == :optional {
      @commas.has(gap) == original.commas.has(gap)
    }
  }
}

pub fn Attempt.text(self) -> Text { @sentence.written_with(@commas) }

pub data Score { right: Int = 0, total: Int = 0 }
pub Score is Json

pub fn Score.plus(self, other: Score) -> Score {
  Score { right: @right + other.right, total: @total + other.total }
}

pub fn Attempt.score(self, style: ListStyle) -> Score {
  claim (result.right == result.total) == @is_punctuated_well(style)

  // A decision is worth one point, even if it's a pair of commas.
  claim result.total == @sentence.decisions().count(decision => @is_scored(decision))
  claim result.total - result.right
    == @sentence.decisions().count(decision => not @is_acceptable_for(decision, style))

  rulings = @rulings(style)
  spec decisions = @sentence.decisions()
  spec scored = decisions.filter(decision => @is_scored(decision))
  prove every decision in decisions {
    @ruling_on(decision, style).verdict.is_mistake == not @is_acceptable_for(decision, style)
      and (@is_scored(decision) or @is_acceptable_for(decision, style))
  } by {
    ruling_agrees_with_gaps(self, decision, style)
  }

  prove rulings.count(ruling => ruling.verdict.is_mistake)
    == scored.count(decision => not @is_acceptable_for(decision, style))
  prove scored.count(decision => not @is_acceptable_for(decision, style))
    == decisions.count(decision => not @is_acceptable_for(decision, style))

  Score { right: rulings.count(ruling => not ruling.verdict.is_mistake), total: rulings.size }
}
