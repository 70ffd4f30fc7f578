// A sentence from someone else's draft, and what a proofreader has made of it.
import json { Json }
import ./marking { Attempt, Ruling, punctuated_well_at_each_decision, ruling_agrees_with_gaps }
import ./role { ListStyle }
import ./sentence { Decision, Gap }

// `drafted` has the draft's commas, and `attempt` has the sentence as it stands now.
pub data Revision { drafted: List<Gap>, attempt: Attempt }
pub Revision is Json

pub fn Revision.new(take original: Attempt) -> Revision {
  claim result.as_drafted() == original and result.attempt == original

  Revision { drafted: original.commas, attempt: original }
}

pub fn Revision.as_drafted(self) -> Attempt {
  Attempt { sentence: @attempt.sentence, commas: @drafted }
}

// The two styles disagree at the end of every list. So turning the draft's comma round there keeps
// a right ending right and a wrong one wrong.
pub fn Revision.in_other_style(self) -> Revision {
  claim result.is_restyled_from(self)

  sentence = @attempt.sentence
  turned =
    sentence.gaps().filter(gap => sentence.role_at(gap) == :last_item and not @drafted.has(gap))
  elsewhere = sentence.gaps().filter(gap => sentence.role_at(gap) != :last_item)
  Revision {
    drafted: elsewhere.filter(gap => @drafted.has(gap)) + turned,
    attempt: Attempt {
      sentence,
      commas: elsewhere.filter(gap => @attempt.commas.has(gap)) + turned,
    },
  }
}

pub spec fn Revision.is_restyled_from(self, before: Revision) -> Bool {
  spec sentence = before.attempt.sentence
  @attempt.sentence == sentence and every gap in sentence.gaps() {
    // The draft has the same errors, whichever way the style changes.
    spec keeps_errors = @as_drafted().is_acceptable_at(gap, :serial_comma)
        == before.as_drafted().is_acceptable_at(gap, :no_serial_comma)
      and @as_drafted().is_acceptable_at(gap, :no_serial_comma)
        == before.as_drafted().is_acceptable_at(gap, :serial_comma)

    // Her change at the end of a list is undone, and no other gap is touched.
    keeps_errors
      and if sentence.role_at(gap) == :last_item {
        @attempt.commas.has(gap) == @drafted.has(gap)
      } else {
        @attempt.commas.has(gap) == before.attempt.commas.has(gap)
          and @drafted.has(gap) == before.drafted.has(gap)
      }
  }
}

pub table Outcome | label: Str {
  caught          | "Caught"
  missed          | "Missed"
  added           | "New error"
}

table outcome_of(was_wrong: Bool, is_wrong: Bool) -> Outcome? {
  true  | false => :caught
  true  | true  => :missed
  false | true  => :added
  false | false => none
}

// A place that's wrong in the draft, or wrong now, or both.
pub data Finding { outcome: Outcome, in_draft: Ruling, ruling: Ruling }

// In reading order.
pub fn Revision.findings(self, style: ListStyle) -> List<Finding> {
  claim every finding in result { @deserves(finding.ruling.decision, finding.outcome, style) }
  claim every outcome: Outcome {
    result.count(finding => finding.outcome == outcome) == @places_that_are(outcome, style)
  }

  var findings = List<Finding>()
  decisions = @attempt.sentence.decisions()
  for at, decision in decisions {
    invariant every finding in findings {
      @deserves(finding.ruling.decision, finding.outcome, style)
    }

    invariant every outcome: Outcome {
      findings.count(finding => finding.outcome == outcome)
        == decisions[..at].count(earlier => @deserves(earlier, outcome, style))
    }

    proof ruling_agrees_with_gaps(@as_drafted(), decision, style)
    proof ruling_agrees_with_gaps(@attempt, decision, style)
    (in_draft, ruling) =
      (@as_drafted().ruling_on(decision, style), @attempt.ruling_on(decision, style))
    outcome = outcome_of(in_draft.verdict.is_mistake, ruling.verdict.is_mistake) else continue
    findings.push(Finding { outcome, in_draft, ruling })
  }

  findings
}

pub data Tally { caught: Int = 0, missed: Int = 0, added: Int = 0 }
pub Tally is Json

pub fn Tally.errors(self) -> Int { @caught + @missed }

pub fn Revision.tally(self, style: ListStyle) -> Tally {
  claim result.caught == @places_that_are(:caught, style)
  claim result.missed == @places_that_are(:missed, style)
  claim result.added == @places_that_are(:added, style)
  claim result.caught + result.missed == @errors_in_draft(style)
  claim (result.missed + result.added == 0) == @attempt.is_punctuated_well(style)
  claim (result.caught + result.missed == 0) == @as_drafted().is_punctuated_well(style)

  findings = @findings(style)
  spec decisions = @attempt.sentence.decisions()
  proof punctuated_well_at_each_decision(@attempt, decisions, style)
  proof punctuated_well_at_each_decision(@as_drafted(), decisions, style)
  prove @places_that_are(:missed, style) + @places_that_are(:added, style)
    == decisions.count(decision => not @attempt.is_acceptable_for(decision, style))
  prove @places_that_are(:caught, style) + @places_that_are(:missed, style)
    == decisions.count(decision => not @as_drafted().is_acceptable_for(decision, style))
  Tally {
    caught: findings.count(finding => finding.outcome == :caught),
    missed: findings.count(finding => finding.outcome == :missed),
    added: findings.count(finding => finding.outcome == :added),
  }
}

pub spec fn Revision.places_that_are(self, outcome: Outcome, style: ListStyle) -> Int {
  @attempt.sentence.decisions().count(decision => @deserves(decision, outcome, style))
}

pub spec fn Revision.errors_in_draft(self, style: ListStyle) -> Int {
  @attempt.sentence.decisions()
    .count(decision => not @as_drafted().is_acceptable_for(decision, style))
}

// Goes by the commas in the gaps and knows nothing of verdicts, so that findings can be held to it.
spec fn Revision.deserves(self, decision: Decision, outcome: Outcome, style: ListStyle) -> Bool {
  spec was_right = @as_drafted().is_acceptable_for(decision, style)
  spec is_right = @attempt.is_acceptable_for(decision, style)
  match outcome {
    :caught => not was_right and is_right
    :missed => not was_right and not is_right
    :added => was_right and not is_right
  }
}
