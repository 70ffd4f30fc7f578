import ../grammar/pair { Contrast }
import ../grammar/phrase { clause }
import ../grammar/samples { written_as }
import ../phrasebook/patterns { list, two_actions }

// s follows "a comma before every and" into a mistake, r resists it, and x makes the opposite
// mistake.
fn notebook_after(answers: Str) -> Notebook {
  line = two_actions(clause("the bus", "leaves"), clause("it", "returns"))
  var notebook = Notebook()
  for answer in answers.chars {
    attempt = match answer {
      's' => written_as(line.wordings[1], "The bus leaves, and returns.")
      'r' => written_as(line.wordings[1], "The bus leaves and returns.")
      else => written_as(line.wordings[0], "The bus leaves and it returns.")
    }

    notebook.record(attempt, :serial_comma)
  }

  notebook
}

fn standing_after(answers: Str) -> Standing {
  notebook_after(answers).trail(:comma_before_and).standing()
}

test "three slips find a habit, and three right answers break it" {
  expect standing_after("") == :untested
  expect standing_after("r") == :clear
  expect standing_after("ss") == :suspected
  expect standing_after("sss") == :found
  expect standing_after("ssssssrr") == :found
  expect standing_after("ssssssrrr") == :broken
  expect standing_after("sssrrrs") == :suspected
}

test "a long good record doesn't hide a new habit" {
  expect standing_after("rrrrrrrrsss") == :found
}

test "scattered slips aren't a habit" {
  expect standing_after("srsrsrsr") == :clear
  expect standing_after("sxsxsxsx") == :clear
}

test "a hunch that comes to nothing was never a rule to give up" {
  expect standing_after(each("sr", "ssrr", "ssxx", "ssrsrr")) == :clear
}

test "a saved habit can't be read unless it has three slips behind it" {
  saved = each(
    `{"strength": 1, "is_found": true, "was_found": true, "slip_count": ?}`,
    `{"was_found": true, "slip_count": ?}`,
  )
  expect json.try_decode<Trail>(saved.replace("?", "3")) is not none
  expect json.try_decode<Trail>(saved.replace("?", "2")) is none
}

test "the opposite mistake doesn't break a habit" { expect standing_after("sssxxx") == :found }

test "the notebook counts slips and scores, and quotes only the latest three" {
  notebook = notebook_after("srsssx")
  trail = notebook.trail(:comma_before_and)
  expect (trail.slip_count, trail.resisted_count, trail.latest_slips.size) == (4, 1, 3)
  expect notebook.score(:shared_subject) == Score { right: 1, total: 5 }
  expect notebook.score(:joined_clauses) == Score { right: 0, total: 1 }
}

test "a fourth slip pushes out the oldest" {
  var notebook = notebook_after("sss")
  line = two_actions(clause("we", "sing"), clause("we", "dance"))
  notebook.record(written_as(line.wordings[1], "We sing, and dance."), :serial_comma)
  expect notebook.trail(:comma_before_and).latest_slips.last().map(slip => slip.attempt.text())
    == "We sing, and dance."
}

test "the slips that are quoted are the last three, in order" {
  var notebook = Notebook()
  for subject in ["I", "You", "We", "They"] {
    line = two_actions(clause(subject, "sing"), clause(subject, "dance"))
    notebook.record(written_as(line.wordings[1], "{subject} sing, and dance."), :serial_comma)
  }

  expect notebook.trail(:comma_before_and).latest_slips.map(slip => slip.attempt.text())
    == ["You sing, and dance.", "We sing, and dance.", "They sing, and dance."]
}

test "a habit is brought up only under a sentence that follows it into a mistake" {
  line = two_actions(clause("we", "sing"), clause("we", "dance"))
  slip = written_as(line.wordings[1], "We sing, and dance.")
  expect notebook_after("sss").habits_shown_by(slip, :serial_comma) == [:comma_before_and]
  expect notebook_after("ss").habits_shown_by(slip, :serial_comma).is_empty()
  other = written_as(line.wordings[1], each("We sing and dance.", "We, sing and dance."))
  expect notebook_after("sss").habits_shown_by(other, :serial_comma).is_empty()
}

test "she's offered the habit's own pairs if any quoted slip is of that kind" {
  actions = two_actions(clause("we", "sing"), clause("we", "dance")).wordings[1]
  things = list(clause("", "pack"), ["hats", "coats", "boots"]).wordings[1]
  var notebook = Notebook(), offers = List<Contrast>()
  for answer in "tattt".chars {
    attempt = if answer == 'a' {
      written_as(actions, "We sing, and dance.")
    } else {
      written_as(things, "Pack hats, and boots.")
    }

    notebook.record(attempt, :serial_comma)
    offers.push(notebook.trail(:comma_before_and).pairs_to_offer(:comma_before_and))
  }

  expect offers == [:lists, :subjects, :subjects, :subjects, :lists]
}
