// The private rules that a writer might be following. Each one predicts what she'll do at certain
// gaps, so her answers can be held against it.
import json { Json }
import ../grammar/kind { Kind, kind_of }
import ../grammar/marking { Answer, Attempt, Ruling, verdict_for }
import ../grammar/pair { Contrast }
import ../grammar/role { ListStyle }
import ../grammar/sentence { Decision, Sentence }
import ./entry { Entry }

// `contrast` is the kind of pair that best shows where the habit goes wrong. A writer who slips
// somewhere else is offered another kind, by Trail.pairs_to_offer.
pub table Habit       | contrast: Contrast | rule: Str {
  comma_before_and    | :subjects          | "I put a comma before every “and.”"
  no_comma_before_and | :subjects          | "Lists aside, I never put a comma before “and.”"
  comma_before_if     | :clause_order      | "I put a comma before words like “if” and “when.”"
  bare_opening        | :clause_order      | "I run straight on after an opening clause."
  comma_before_that   | :reports           | "I put a comma before “that.”"
  comma_for_breath    | :long_openings     | "I put a comma wherever I’d take a breath."
  comma_before_who    | :people            | "I put a comma before every “who.”"
  nothing_set_off     | :people            | "I never set off a detail or a name."
  unclosed_pair       | :things            | "I open a pair of commas and leave it open."
  comma_before_name   | :names             | "I put a comma before every name."
  other_list_style    | :lists             | "I don’t end lists the way the office does."
  comma_before_list   | :lists             | "I put a comma before a list begins."
  bare_dates          | :dates             | "I write dates without commas."
}

pub Habit is Json

pub fn Habit.better_rule(self, marks: [Kind], style: ListStyle) -> Text {
  about_clauses =
    "Lists aside, “and” needs a comma only when what follows has a subject of its own."
  match self {
    :comma_before_and if marks.has(Kind { role: :two_things }) =>
      "Just two things joined by “and” take no comma. {about_clauses}"
    :comma_before_and | :no_comma_before_and => about_clauses
    :comma_before_if | :bare_opening => "A clause with “if” or “when” takes a comma when it comes first, and seldom when it comes last."
    :comma_before_that => "“That” ties two parts together, so no comma goes before it."
    :comma_for_breath => "However long the subject is, no comma comes between it and its verb."
    :comma_before_who | :nothing_set_off =>
      "Set off what’s extra. If the reader needs it to know who is meant, leave the commas out."
    :unclosed_pair =>
      "Commas around an extra detail work like parentheses. If you open one, close it."
    :comma_before_name => "Set off a name only if the words before it could mean nobody else."
    :other_list_style => "Your office writes “{style.listing("hats", "coats", "boots")}.”"
    :comma_before_list => "Commas go between the items of a list and never before the first."
    :bare_dates => "A comma follows the weekday, and a pair goes around the year. At the end of a sentence, the period closes the year."
  }
}

// What someone with this habit would do, or none if the habit has nothing to say here.
pub fn Habit.predicts(self, sentence: Sentence, decision: Decision, style: ListStyle) -> Answer? {
  if not sentence.has_gap(decision.gap) { return none }
  (role, word) = (decision.role, sentence.word_after(decision.gap))

  // The end of a list is left to its own habit. Otherwise, someone who only prefers the other list
  // style would be told that she puts a comma before every "and".
  is_before_and = word == "and" and role != :last_item
  match self {
    :comma_before_and if is_before_and => :comma
    :no_comma_before_and if is_before_and => :no_comma
    :comma_before_if if role == :closing_clause => :comma
    :bare_opening if role == :opening_clause => :no_comma
    :comma_before_that if word == "that" => :comma
    :comma_for_breath if role is :long_subject | :opening_clause => :comma
    :comma_before_who if word == "who" => :comma
    :nothing_set_off if role.depends_on_meaning() => :no_comma
    :unclosed_pair if decision.closing is not none and role.need(style) == :required =>
      :opening_only
    :comma_before_name if role is :extra_name | :essential_name => :comma
    :other_list_style if role == :last_item => if style == :serial_comma {
      :no_comma
    } else {
      :comma
    }
    :comma_before_list if role == :before_list => :comma
    :bare_dates if role is :weekday | :year => :no_comma
    else => none
  }
}

// A trap is a decision that this habit gets wrong.
pub fn Habit.is_trap(self, sentence: Sentence, decision: Decision, style: ListStyle) -> Bool {
  @predicts(sentence, decision, style) is some(answer)
    and verdict_for(decision.role.need(style), answer).is_mistake
}

pub fn Habit.has_trap_in(self, sentence: Sentence, style: ListStyle) -> Bool {
  sentence.decisions().any(decision => @is_trap(sentence, decision, style))
}

pub fn Habit.has_trap_at(self, kinds: [Kind], sentence: Sentence, style: ListStyle) -> Bool {
  sentence.decisions()
    .any(decision => kinds.has(kind_of(sentence, decision)) and @is_trap(sentence, decision, style))
}

// Goes by the commas in the gaps and knows nothing of rulings, so that slips can be held to it.
pub spec fn Habit.has_mistake_at(
  self,
  decision: Decision,
  attempt: Attempt,
  style: ListStyle,
) -> Bool {
  spec (opens, closes) =
    (attempt.commas.has(decision.gap), attempt.commas.has(decision.closing else decision.gap))
  @is_trap(attempt.sentence, decision, style)
    and match @predicts(attempt.sentence, decision, style) {
      some(:comma) => opens
      some(:no_comma) => not opens and not closes
      some(:opening_only) => opens and not closes
      some(:closing_only) => closes and not opens
      none => false
    }
}

// Whether this mistake was in the draft before she proofread it.
spec fn Habit.had_mistake_at(self, decision: Decision, entry: Entry, style: ListStyle) -> Bool {
  entry is :proofread(revision) and @has_mistake_at(decision, revision.as_drafted(), style)
}

// What one place says about one habit. The writer followed it into a mistake, or got a trap right.
// A mistake that the habit wouldn't have made says nothing about it.
pub type Sign = slipped(Decision) | resisted(Decision)

// A sentence can try a habit in more than one place, as a full date does, and each gives its own
// sign. In a draft, the places that she left alone say nothing about her, and nor does a mistake
// that was there already.
pub fn Habit.signs_in(self, entry: Entry, style: ListStyle) -> List<Sign> {
  spec attempt = entry.attempt()

  // Only a real mistake is evidence of a habit. An optional comma never is.
  claim every sign in result {
    if sign is :slipped(decision) {
      not attempt.is_punctuated_well(style) and decision.role.need(style) != :optional
    }
  }

  // The decision that's quoted is one that she got wrong, and that the habit gets wrong.
  claim every sign in result {
    if sign is :slipped(decision) {
      not attempt.is_acceptable_for(decision, style) and @is_trap(attempt.sentence, decision, style)
    }
  }

  // She resists a habit only by getting right a decision that it gets wrong.
  claim every sign in result {
    if sign is :resisted(decision) {
      attempt.is_acceptable_for(decision, style) and @is_trap(attempt.sentence, decision, style)
    }
  }

  claim every sign in result {
    if sign is :slipped(decision) | :resisted(decision) {
      attempt.sentence.decisions().has(decision) and not entry.is_untouched(decision)
    }
  }

  // A slip is the habit's own mistake, and never one that the draft had already made.
  claim every sign in result {
    if sign is :slipped(decision) {
      @has_mistake_at(decision, attempt, style) and not @had_mistake_at(decision, entry, style)
    }
  }

  // There's no sign unless some place of hers is one that the habit is about.
  claim result.is_empty() or any decision in attempt.sentence.decisions() {
    not entry.is_untouched(decision) and @predicts(attempt.sentence, decision, style) is not none
  }

  // Any other mistake of the habit's is never overlooked.
  claim every ruling in attempt.rulings(style) {
    if @has_mistake_at(ruling.decision, attempt, style)
        and not @had_mistake_at(ruling.decision, entry, style)
        and not entry.is_untouched(ruling.decision) {
      result.has(:slipped(ruling.decision))
    }
  }

  // Nor is a scored trap that she gets right, whatever she does in the rest of the sentence.
  claim every ruling in attempt.rulings(style) {
    if not ruling.verdict.is_mistake
        and not entry.is_untouched(ruling.decision)
        and @is_trap(attempt.sentence, ruling.decision, style) {
      result.has(:resisted(ruling.decision))
    }
  }

  // A sentence that's punctuated well resists each habit that it has a scored trap for.
  claim if attempt.is_punctuated_well(style) {
    result.any(sign => sign is :resisted(_)) == attempt.rulings(style).any(
      ruling => not entry.is_untouched(ruling.decision)
        and @is_trap(attempt.sentence, ruling.decision, style)
    )
  }

  // No place counts twice.
  claim every sign: Sign { result.count(other => other == sign) <= 1 }

  var signs = List<Sign>()
  rulings = entry.attempt().rulings(style)
  for at, ruling in rulings {
    invariant every sign in signs {
      any earlier in rulings[..at] { @sign_at(entry, earlier, style) == sign }
    }

    invariant every earlier in rulings[..at] {
      if @sign_at(entry, earlier, style) is some(sign) { signs.has(sign) }
    }

    invariant every sign: Sign { signs.count(other => other == sign) <= 1 }

    prove every earlier in rulings[..at] { earlier.decision != ruling.decision }
    if @sign_at(entry, ruling, style) is some(sign) { signs.push(sign) }
  }

  // Slips go first. Otherwise a right weekday could break the habit that her bare year follows.
  signs.sorted_by(sign => sign is not :slipped(_))
}

fn Habit.sign_at(self, entry: Entry, ruling: Ruling, style: ListStyle) -> Sign? {
  attempt = entry.attempt()
  decision = ruling.decision
  if entry.is_untouched(decision) { return none }

  if ruling.verdict.is_mistake and @explains(attempt.sentence, ruling, style) {
    is_inherited = entry is :proofread(revision)
      and @explains(attempt.sentence, revision.as_drafted().ruling_on(decision, style), style)
    return if is_inherited { none } else { :slipped(decision) }
  }

  if ruling.verdict == :right and @is_trap(attempt.sentence, decision, style) {
    return :resisted(decision)
  }

  none
}

// A habit of putting a comma before some word is followed whether or not the pair is then closed.
fn Habit.explains(self, sentence: Sentence, ruling: Ruling, style: ListStyle) -> Bool {
  @is_trap(sentence, ruling.decision, style) and match @predicts(sentence, ruling.decision, style) {
    some(:comma) => ruling.answer is :comma | :opening_only
    predicted => predicted == ruling.answer
  }
}
