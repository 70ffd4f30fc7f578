import ../grammar/kind { Kind }
import ../grammar/marking { Answer }
import ../grammar/pair { Contrast }
import ../grammar/phrase { clause }
import ../grammar/sentence { Sentence }
import ../phrasebook/patterns {
  around_full_date, however, in_year, list, named, on_full_date, on_weekday, thanks, two_actions,
  which, who,
}
import ../samples { day, readings, revised, written_as }

// s follows "a comma before every and" into a mistake, r resists it, and x makes the opposite
// mistake.
fn notebook_after(answers: Str) -> Notebook {
  line = two_actions(clause("the bus", "leaves"), clause("it", "returns"))
  var notebook = Notebook()
  for answer in answers.chars {
    attempt = match answer {
      's' => written_as(line.wordings[1], "The bus leaves, and returns.")
      'r' => written_as(line.wordings[1], "The bus leaves and returns.")
      else => written_as(line.wordings[0], "The bus leaves and it returns.")
    }

    notebook.record(:written(attempt), :serial_comma)
  }

  notebook
}

fn standing_after(answers: Str) -> Standing {
  notebook_after(answers).trail(:comma_before_and).standing()
}

test "three slips find a habit, and three right answers break it" {
  expect standing_after("") == :untested
  expect standing_after("r") == :clear
  expect standing_after("ss") == :suspected
  expect standing_after("sss") == :found
  expect standing_after("ssssssrr") == :found
  expect standing_after("ssssssrrr") == :broken
  expect standing_after("sssrrrs") == :suspected
}

test "a long good record doesn't hide a new habit" {
  expect standing_after("rrrrrrrrsss") == :found
}

test "scattered slips aren't a habit" { expect standing_after("srsrsrsr") == :clear }

test "a hunch that comes to nothing was never a rule to give up" {
  expect standing_after(each("sr", "ssrr", "ssrsrr")) == :clear
}

test "a saved habit can't be read unless it has three slips behind it" {
  saved = each(
    `{"marks": [{"role": "year"}], "is_found": true, "was_found": true, "slip_count": ?}`,
    `{"was_found": true, "slip_count": ?}`,
  )
  expect json.try_decode<Trail>(saved.replace("?", "3")) is not none
  expect json.try_decode<Trail>(saved.replace("?", "2")) is none
}

test "the opposite mistake weakens neither a hunch nor a habit" {
  expect standing_after("ssxx") == :suspected
  expect standing_after(each("sxsxsxsx", "sssxxx")) == :found
}

test "a writer who has a rule backwards is shown both of the opposite rules" {
  expect notebook_after("sxsxsx").habits_that_are(:found)
    == [:comma_before_and, :no_comma_before_and]
}

test "the notebook counts slips and scores, and quotes only the latest three" {
  notebook = notebook_after("srsssx")
  trail = notebook.trail(:comma_before_and)
  expect (trail.slip_count, trail.resisted_count, trail.latest_slips.size) == (4, 1, 3)
  expect notebook.score(:shared_subject) == Score { right: 1, total: 5 }
  expect notebook.score(:joined_clauses) == Score { right: 0, total: 1 }
}

test "the slips that are quoted are the last three, in order" {
  var notebook = Notebook()
  for subject in ["I", "You", "We", "They"] {
    line = two_actions(clause(subject, "sing"), clause(subject, "dance"))
    notebook.record(
      :written(written_as(line.wordings[1], "{subject} sing, and dance.")),
      :serial_comma,
    )
  }

  expect notebook.trail(:comma_before_and).latest_slips.map(slip => slip.attempt.text())
    == ["You sing, and dance.", "We sing, and dance.", "They sing, and dance."]
}

test "a habit is brought up only under a sentence that follows it into a mistake" {
  line = two_actions(clause("we", "sing"), clause("we", "dance"))
  slip = written_as(line.wordings[1], "We sing, and dance.")
  expect notebook_after("sss").habits_shown_by(:written(slip), :serial_comma) == [:comma_before_and]
  expect notebook_after("ss").habits_shown_by(:written(slip), :serial_comma).is_empty()
  other = written_as(line.wordings[1], each("We sing and dance.", "We, sing and dance."))
  expect notebook_after("sss").habits_shown_by(:written(other), :serial_comma).is_empty()
}

test "she's offered the habit's own pairs while any mark is of that kind" {
  actions = two_actions(clause("we", "sing"), clause("we", "dance")).wordings[1]
  things = list(clause("", "pack"), ["hats", "coats", "boots"]).wordings[1]
  var notebook = Notebook(), offers = List<Contrast>()
  for answer in "tatttr".chars {
    attempt = match answer {
      'a' => written_as(actions, "We sing, and dance.")
      'r' => written_as(actions, "We sing and dance.")
      else => written_as(things, "Pack hats, and boots.")
    }

    notebook.record(:written(attempt), :serial_comma)
    offers.push(notebook.trail(:comma_before_and).pairs_to_offer(:comma_before_and))
  }

  expect offers == [:lists, :subjects, :subjects, :subjects, :subjects, :lists]
}

// Three kinds of place where "I never set off a detail or a name" goes wrong.
table Inset | words: Str     | role: Role {
  people    | "who drives"   | :extra_detail
  thing     | "which drives" | :extra_detail
  person    | "Ana"          | :extra_name
}

type Move = bare(Inset) | set_off(Inset) | half_open(Inset)

fn attempt_at(move: Move) -> Attempt {
  (inset, opening, closing) = match move {
    :bare(place) => (place, "", "")
    :set_off(place) => (place, ",", ",")
    :half_open(place) => (place, ",", "")
  }

  main = clause("our coach", "is here")
  line = match inset {
    :people => who(main, "drives", readings)
    :thing => which(main, "drives", readings)
    :person => named(main, "Ana", readings)
  }

  written_as(line.wordings[0], "Our coach{opening} {inset.words}{closing} is here.")
}

fn expect_marks(moves: [Move], marks: [Inset], is_found: Bool = false) {
  var notebook = Notebook()
  for move in moves { notebook.record(:written(attempt_at(move)), :serial_comma) }
  trail = notebook.trail(:nothing_set_off)
  expect trail.marks == marks.map(inset => Kind { role: inset.role, is_who: inset == :people })
  expect trail.is_found == is_found
}

test "a slip at three marks replaces the oldest whose kind would still have one" {
  slips: List<Move> = [:bare(:person), :bare(:people), :bare(:people), :bare(:thing)]
  expect_marks(slips, [:person, :people, :thing], is_found: true)
  expect_marks(slips + [Move.bare(:people)], [:person, :thing, :people], is_found: true)
  expect_marks(slips + [Move.set_off(:person)], [:people, :thing], is_found: true)
}

test "a right answer takes the oldest mark of its kind, and a different mistake takes none" {
  expect_marks(
    [:bare(:people), :bare(:thing), :bare(:people), :set_off(:people)],
    [:thing, :people],
    is_found: true,
  )
  expect_marks([:bare(:people), :bare(:thing), :half_open(:thing)], [:people, :thing])
}

test "the marks agree with a plain model, whatever she writes" (moves: List<Move>) {
  var marks = List<Inset>(), is_habit = false
  for move in moves {
    match move {
      :bare(inset) => add_mark(edit marks, inset)
      :set_off(inset) => if marks.find(inset) is some(at) { _ = marks.remove(at) }
      :half_open(_) => {}
    }

    is_habit = marks.size >= 3 or (is_habit and marks.size > 0)
  }

  expect_marks(moves, marks, is_found: is_habit)
}

// The model tries each mark in turn, and sees whether its kind could do without it.
fn add_mark<T: Equal + Copy>(edit marks: List<T>, kind: T) {
  from kind

  if marks.size >= 3 {
    for at in 0..marks.size {
      replaced = marks[..at] + marks[at + 1..] + [kind]
      if replaced.has(marks[at]) {
        marks = replaced
        return
      }
    }
  }

  marks.push(kind)
}

// The six kinds of place where a pair can be left open.
fn pairs_to_close() -> List<Sentence> {
  main = clause("our coach", "is here")
  [
    who(main, "drives", readings).wordings[0],
    which(main, "drives", readings).wordings[0],
    named(main, "Ana", readings).wordings[0],
    however(main).wordings[1],
    thanks("parents", "for your help").wordings[0],
    in_year(clause("", "keep"), day, "free").wordings[0],
  ]
}

type PairKind = Int where 0 <= it < 6

test "a rule stands while any kind is still wrong, with as many marks as the model has" (
  answers: List<(PairKind, Answer)>,
) {
  sentences = pairs_to_close()
  pairs = sentences.filter_map(it => it.decisions().first_where(place => place.closing is not none))
  var notebook = Notebook(), marks = List<Kind>(), still_wrong = Set<Kind>()

  // She begins with a slip at each of four kinds, which random answers would seldom add up to.
  for (at, answer) in List.filled_by(4, at => (PairKind(at), Answer.opening_only)) + answers {
    var attempt = Attempt { sentence: sentences[at] }
    attempt.put(pairs[at], answer)
    notebook.record(:written(attempt), :serial_comma)
    kind = kind_of(sentences[at], pairs[at])
    if answer == :opening_only {
      add_mark(edit marks, kind)
      _ = still_wrong.add(kind)
    } else if answer == :comma {
      if marks.find(kind) is some(oldest) { _ = marks.remove(oldest) }
      _ = still_wrong.swap_remove(kind)
    }

    trail = notebook.trail(:unclosed_pair)
    expect trail.marks == marks
    expect still_wrong.is_empty() or trail.standing() is :suspected | :found
  }

  expect json.try_decode<Notebook>(json.encode(notebook)) == notebook
}

test "a draft's commas give no mark and take none, and only its errors are scored" {
  line = two_actions(clause("the bus", "leaves"), clause("it", "returns"))
  (wording, text, role, wrong) = each(
    (1, "The bus leaves, and returns.", Role.shared_subject, 1),
    (1, "The bus leaves and returns.", Role.shared_subject, 0),
    (0, "The bus leaves and it returns.", Role.joined_clauses, 1),
  )
  before = notebook_after(each("", "s", "sss"))
  revision = revised(line.wordings[wording], text, text)
  var after = copy before
  after.record(:proofread(revision), :serial_comma)
  for habit in Habit.all { expect after.trail(habit) == before.trail(habit) }
  expect after.score(role) == before.score(role).plus(Score { right: 0, total: wrong })
  expect after.habits_shown_by(:proofread(revision), :serial_comma) == []
}

test "a place that she changed counts as in a letter of her own, but for the draft's own mistake" {
  says_which = each(false, true)
  sentence =
    named(clause("our coach", "is here"), "Ana", readings).wordings[if says_which { 1 } else { 0 }]
  ways: List<Text> = [
    "Our coach, Ana, is here.",
    "Our coach, Ana is here.",
    "Our coach Ana, is here.",
    "Our coach Ana is here.",
  ]
  var before = Notebook()
  before.record(:written(attempt_at(:bare(:person))), :serial_comma)
  for drafted in ways {
    for text in ways.filter(way => way != drafted) {
      revision = revised(sentence, drafted, text)
      var proofread = copy before, written = copy before
      proofread.record(:proofread(revision), :serial_comma)
      written.record(:written(written_as(sentence, text)), :serial_comma)
      if says_which and drafted.contains(", Ana") and text.contains(", Ana") {
        expect proofread.scores == written.scores and proofread.trails == before.trails
      } else {
        expect proofread == written
      }
    }
  }
}

// Any of these: "Keep Friday, May 14.", "Keep May 14, 2027, free.", "Keep Friday, May 14, 2027."
// and "Keep Friday, May 14, 2027, free."
fn dated(text: Str) -> Attempt {
  lead = clause("", "keep")
  line = match (text.contains("Friday"), text.contains("2027"), text.contains("free")) {
    (_, false, _) => on_weekday(lead, day)
    (false, _, _) => in_year(lead, day, "free")
    (_, _, false) => on_full_date(lead, day)
    else => around_full_date(lead, day, "free")
  }

  written_as(line.wordings[0], text)
}

fn dates_after(texts: [Text]) -> Trail {
  var notebook = Notebook()
  for text in texts { notebook.record(:written(dated(text)), :serial_comma) }
  notebook.trail(:bare_dates)
}

fn marked(trail: Trail) -> List<Role> { trail.marks.map(kind => kind.role) }

test "a bare full date is two slips, and a right one takes away both of their marks" {
  bare: Text = each("Keep Friday May 14 2027.", "Keep Friday May 14 2027 free.")
  right: Text = each("Keep Friday, May 14, 2027.", "Keep Friday, May 14, 2027, free.")
  trail = dates_after([bare])
  expect (marked(trail), trail.slip_count, trail.standing()) == ([:weekday, :year], 2, :suspected)
  expect trail.latest_slips.map(slip => slip.decision.role) == [:weekday, :year]
  expect dates_after([bare, right]).standing() == :clear
}

test "a sentence that follows a habit doesn't break it, though it goes against its last mark" {
  (slip, right, half_right, role) = each(
    ("Keep Friday May 14.", "Keep Friday, May 14.", "Keep Friday, May 14 2027.", Role.year),
    (
      "Keep May 14 2027 free.",
      "Keep May 14, 2027, free.",
      "Keep Friday May 14, 2027.",
      Role.weekday,
    ),
  )
  trail = dates_after([slip, slip, slip, right, right, half_right])
  expect (marked(trail), trail.standing()) == ([role], :found)
}

data FullDate { after_weekday: Bool, before_year: Bool, after_year: Bool }

test "a full date counts as its weekday and its year would in two sentences" (
  dates: List<FullDate>,
) {
  var together = List<Text>(), apart = List<Text>()
  for date in dates {
    [first, second, third] = [date.after_weekday, date.before_year, date.after_year].map(
      has => if has { "," } else { "" }
    ) else panic("a date has three gaps")
    together.push("Keep Friday{first} May 14{second} 2027{third} free.")
    (weekday, year) = ("Keep Friday{first} May 14.", "Keep May 14{second} 2027{third} free.")
    is_only_year_bare = date.after_weekday and not date.before_year and not date.after_year
    apart.extend(if is_only_year_bare { [year, weekday] } else { [weekday, year] })
  }

  (trail, model) = (dates_after(together), dates_after(apart))
  expect (trail.marks, trail.standing()) == (model.marks, model.standing())
  expect (trail.slip_count, trail.resisted_count) == (model.slip_count, model.resisted_count)
}

test "in a draft's full date, only the place that she changed counts for a habit" {
  bare = dated("Keep Friday May 14 2027 free.")
  revision = revised(bare.sentence, bare.text(), "Keep Friday May 14, 2027, free.")
  var notebook = Notebook()
  notebook.record(:written(bare), :serial_comma)
  notebook.record_revisions([revision], :serial_comma)
  expect marked(notebook.trail(:bare_dates)) == [:weekday]
}
