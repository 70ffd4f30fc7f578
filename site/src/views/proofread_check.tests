// What she's told when she checks a draft, and what goes in her record.
import test_tabs { BrowserTab, css }
import time { Date }
import ../drill/writers { commas_by }
import ../driver {
  open_draft, open_draft_of, record_rows, right_sentences, show_habits, stored_desk, tap_after,
}
import ../grammar/marking { Attempt }
import ../grammar/phrase { clause }
import ../grammar/revision { Revision }
import ../grammar/sentence { Gap }
import ../habits/habit { Habit }
import ../habits/notebook { Notebook }
import ../phrasebook/patterns { Line, in_year, named, report, which, who }
import ../phrasebook/topic { Topic }
import ../samples { day, readings, today, written_as }

with test_tabs

fn check(tab: BrowserTab, summary: Text, notes: [Text]) {
  tab.click("Check")
  expect tab.texts(css("#task")) == [summary] and tab.texts(css(".notes b")) == notes
}

// Each habit that has marks, and the kinds that its card names.
fn marks(tab: BrowserTab) -> List<Text> {
  show_habits(tab)
  shown = tab.texts(css(".habit h3, .marks li"))
  tab.click("Proofread")
  shown
}

const two_errors: List<Text> = [
  "If you are unable to attend we will send the notes home.",
  "We value your ideas about the school, and hope to see you there.",
]

const two_mended: List<Text> = [
  "If you are unable to attend, we will send the notes home.",
  "We value your ideas about the school and hope to see you there.",
]

test "she catches a missing comma and a needless one, and only those two places are recorded" {
  set_time_limit(120s)
  tab = open_draft(two_errors)
  tap_after(tab, 0, "attend")
  tap_after(tab, 1, "school")
  check(tab, "You caught 2 of 2 errors and added none.", [
    "Caught: You put the comma in",
    "Caught: You took the comma out",
  ])
  expect tab.texts(css(".findings .sentence")) == two_mended
  expect tab.texts(css(".word:has(.is-right)")) == ["attend,", "school"]
  expect tab.texts(css(".notes p"))[0]
    .starts_with("“If you are unable to attend” only sets the stage.")
  expect record_rows(tab)
    == ["After an opening clause: 1 of 1 right", "One subject with two actions: 1 of 1 right"]
}

test "errors that she leaves count as wrong, test no habit, and are counted once across a reload" {
  set_time_limit(120s)
  tab = open_draft(two_errors)
  check(tab, "You caught 0 of 2 errors and added none.", [
    "Missed: This needs a comma",
    "Missed: This takes no comma",
  ])
  for _ in 0..2 {
    expect tab.texts(css("#task")) == ["You caught 0 of 2 errors and added none."]
    expect tab.texts(css(".word:has(.inserted)")) == ["attend,"]
    expect tab.texts(css(".word:has(.struck)")) == ["school,"]
    expect tab.texts(css(".written")) == two_mended + right_sentences[..4]
    expect stored_desk(tab).results.size == 1
    expect record_rows(tab)
      == ["After an opening clause: 0 of 1 right", "One subject with two actions: 0 of 1 right"]
    tab.click("My habits")
    expect tab.count(css("#untested li")) == 13
    tab.reload()
    tab.click("Proofread")
  }
}

test "half a pair that was the draft's is missed, and gives no mark" {
  set_time_limit(120s)
  tab = open_draft([
    "If you let us know a week ahead our librarian, Ms. Lindqvist will read to any younger children.",
  ])
  tap_after(tab, 0, "ahead")
  check(tab, "You caught 1 of 2 errors and added none.", [
    "Caught: You put the comma in",
    "Missed: This pair is opened but not closed",
  ])
  expect tab.texts(css(".findings .meaning span")) == ["The school has only one librarian."]
  expect tab.texts(css(".word:has([data-note='2'])")) == ["librarian,", "Lindqvist,"]
  expect marks(tab) == []
  expect tab.texts(css(".written"))[0]
    == "If you let us know a week ahead, our librarian, Ms. Lindqvist, will read to any younger children."
  expect tab.texts(css(".footnote")) == ["1. The school has only one librarian."]
  tab.click("Comma after “Lindqvist”")
  expect tab.has_text(test_tabs.role(:dialog), "“Our librarian” can be only one person")
}

test "a missing pair is caught with both commas, and half a pair of her own gives a mark" {
  set_time_limit(120s)
  tab = open_draft(["Our nurse Mr. Osei will be happy to answer any questions."])
  tap_after(tab, 0, "nurse")
  if each(true, false) {
    tap_after(tab, 0, "Osei")
    check(tab, "You caught 1 of 1 error and added none.", ["Caught: You put the pair in"])
    expect marks(tab) == []
  } else {
    check(tab, "You caught 0 of 1 error and added none.", [
      "Missed: This pair is opened but not closed",
    ])
    expect marks(tab) == ["I open a pair of commas and leave it open.", "An extra name: 1 mark"]
  }
}

test "a pair that's only closed is missed, and taking that comma out is a slip of her own" {
  set_time_limit(120s)
  tab = open_draft(["Our nurse Mr. Osei, will be happy to answer any questions."])
  expect tab.texts(css(".meaning span")) == ["The school has only one nurse."]
  summary: Text = "You caught 0 of 1 error and added none."
  if each(true, false) {
    check(tab, summary, ["Missed: This pair is closed but not opened"])
    expect marks(tab) == []
  } else {
    tap_after(tab, 0, "Osei")
    check(tab, summary, ["Missed: This needs a pair of commas"])
    expect marks(tab) == ["I never set off a detail or a name.", "An extra name: 1 mark"]
  }
}

fn tutors() -> Line {
  who(clause("our tutors", "can help Maya catch up"), "stay after school", readings)
}

fn teacher() -> Line {
  named(clause("our science teacher", "will lead a trip"), "Mr. Novak", readings)
}

fn bus() -> Line { which(clause("the bus", "leaves first"), "is red", readings) }

test "taking out half of a draft's wrong pair is missed, and gives no rule a mark" {
  set_time_limit(120s)
  (line, text, words, row) = each(
    (
      tutors(),
      "Our tutors, who stay after school, can help Maya catch up.",
      ["school", "tutors"],
      "A detail",
    ),
    (
      teacher(),
      "Our science teacher, Mr. Novak, will lead a trip.",
      ["Novak", "teacher"],
      "A name",
    ),
    (bus(), "The bus, that is red, leaves first.", ["red", "bus"], "A detail"),
  )
  tab = open_draft_of([written_as(line.wordings[1], text)])
  tap_after(tab, 0, words[each(0, 1)])
  tab.click("Check")
  expect tab.texts(css("#task")) == ["You caught 0 of 1 error and added none."]
  expect record_rows(tab) == ["{row} that says which: 0 of 1 right"]
  expect marks(tab) == []
}

test "a comma before “who” gives a mark if she put it in, and the draft's brings up no card" {
  set_time_limit(120s)
  sentence = tutors().wordings[1]
  tab = open_draft_of([Attempt { sentence }])
  tap_after(tab, 0, "tutors")
  tab.click("Check")
  expect marks(tab)
    == ["I put a comma before every “who.”", "A detail that says which, with “who”: 1 mark"]

  wrong_pair = written_as(sentence, "Our tutors, who stay after school, can help Maya catch up.")
  var notebook = Notebook()
  for _ in 0..3 { notebook.record(:written(wrong_pair), :serial_comma) }
  tab.close()
  later = open_draft_of([wrong_pair], notebook: notebook)
  tap_after(later, 0, "school")
  later.click("Check")
  expect later.count(css(".habit")) == 0
  expect stored_desk(later).notebook.trail(:comma_before_who) == notebook.trail(:comma_before_who)
}

test "a change that turns one rule's mistake into another's gives just the other a mark" {
  tab = open_draft_of([Attempt { sentence: teacher().wordings[0] }])
  tap_after(tab, 0, "teacher")
  check(tab, "You caught 0 of 1 error and added none.", [
    "Missed: This pair is opened but not closed",
  ])
  expect marks(tab) == ["I open a pair of commas and leave it open.", "An extra name: 1 mark"]
}

test "a sentence is shown with its other commas, and a pair is caught from half or taken out whole" {
  set_time_limit(120s)
  tab = open_draft([
    "If you let us know a week ahead, our librarian Ms. Lindqvist, will read to any younger children.",
    "The reply slip, that is printed on blue paper, should be returned next week.",
  ])
  tap_after(tab, 0, "librarian")
  tap_after(tab, 1, "slip")
  tap_after(tab, 1, "paper")
  tap_after(tab, 5, "must")
  check(tab, "You caught 2 of 2 errors and added 1.", [
    "Caught: You completed the pair",
    "Caught: You took the pair out",
    "New error: This takes no comma",
  ])
  expect tab.texts(css(".findings .sentence")) == [
    "If you let us know a week ahead, our librarian, Ms. Lindqvist, will read to any younger children.",
    "The reply slip that is printed on blue paper should be returned next week.",
    "Places, however, must, be reserved in advance.",
  ]
}

test "a draft with no errors says so, and the fair copy has her choice of an optional comma" {
  set_time_limit(120s)
  tab = open_draft([
    "Please come a little before six, because parking is limited.",
    "The reply slip explains that interpreters are available on request.",
  ])
  takes_out = each(true, false)
  if takes_out { tap_after(tab, 0, "six") }
  tap_after(tab, 1, "explains")
  check(tab, "The draft had no errors, and you added 1.", ["New error: This takes no comma"])
  expect tab.texts(css(".written"))[..2] == [
    "Please come a little before six{if takes_out { "" } else { "," }} because parking is limited.",
    "The reply slip explains that interpreters are available on request.",
  ]

  // The Letter screen shows no card for a hunch either.
  expect tab.count(css(".habit")) == 0
  expect marks(tab) == ["I put a comma before “that.”", "Before “that”: 1 mark"]
}

test "a good comma that she takes out is a new error, which the result and the list count as added" {
  set_time_limit(120s)
  tab = open_draft([two_mended[0]])
  tap_after(tab, 0, "attend")
  check(tab, "The draft had no errors, and you added 1.", ["New error: This needs a comma"])
  expect tab.texts(css(".results th")) == ["Date", "Topic", "Caught", "Added"]
}

fn three_marks_for_years() -> Notebook {
  line = in_year(clause("", "keep"), day, "free")
  var notebook = Notebook()
  for _ in 0..3 {
    notebook.record(:written(Attempt { sentence: line.wordings[0] }), :serial_comma)
  }

  notebook
}

fn expect_marks_for_years(tab: BrowserTab, count: Int) {
  expect marks(tab) == ["I write dates without commas.", "The year in a full date: {count} marks"]
}

test "every meeting draft with errors has a bare year for her, and only catching it takes a mark" {
  set_time_limit(120s)
  tab = open_draft([right_sentences[0]], notebook: three_marks_for_years())
  tab.click("Check")
  var with_errors = 0
  for _ in 0..8 {
    tab.click("A meeting")
    first = tab.texts(css(".line .sentence"))[0]
    is_bare =
      (first.contains(" 2027 ") or first.ends_with(" 2027.")) and not first.contains(", 2027")
    tab.click("Check")
    expect is_bare == not tab.has_text(css("#task"), "no errors")
    if is_bare { with_errors += 1 }
    expect tab.count(css(".habit")) == 0
    expect_marks_for_years(tab, 3)
  }

  expect with_errors >= 4
}

test "a year that she catches takes a mark away, and one that she changes back takes none" {
  set_time_limit(120s)
  (year, taps, summary, marks_left) = each(
    ("27 2027", ["27", "2027"], "You caught 1 of 1 error and added none.", 2),
    ("27, 2027,", ["2027", "2027"], "The draft had no errors, and you added none.", 3),
  )
  tab = open_draft(
    ["Please reserve the evening of January {year} for Curriculum Night."],
    notebook: three_marks_for_years(),
  )
  for word in taps { tap_after(tab, 0, word) }
  tab.click("Check")
  expect tab.texts(css("#task")) == [summary]
  expect_marks_for_years(tab, marks_left)
}

test "a habit's card is shown once for her own slips, and never for the draft's" {
  set_time_limit(120s)
  slip = report(clause("you", "know"), clause("we", "stay")).wordings[1]
  var notebook = three_marks_for_years()
  for _ in 0..2 {
    notebook.record(
      :written(Attempt { sentence: slip, commas: [Gap { phrase: 1, word: 0 }] }),
      :serial_comma,
    )
  }

  tab = open_draft(
    [
      "The reply slip explains that interpreters are available on request.",
      "You know that your ideas make a real difference to our plans.",
      "Please reserve the evening of January 27 2027 for Curriculum Night.",
    ],
    notebook: notebook,
  )
  tap_after(tab, 0, "explains")
  tap_after(tab, 1, "know")
  tab.click("Check")
  expect tab.texts(css(".habit h3")) == ["I put a comma before “that.”"]
  expect tab.texts(css(".evidence .quoted")) == [
    "You know, that we stay.",
    "The reply slip explains, that interpreters are available on request.",
    "You know, that your ideas make a real difference to our plans.",
  ]
}

test "a writer with every habit can turn every gap of a draft round, and each error is explained" {
  set_time_limit(120s)
  var notebook = Notebook()
  plans = Topic.all.map(topic => topic.plan(0, today))
  sentences = plans.flat_map(plan => plan.sentences_to_proofread()).flat_map(point => point)

  // She takes up one habit at a time, and nothing else in those sentences is hers.
  for habit in Habit.all {
    for sentence in sentences.filter(it => habit.has_trap_in(it, :serial_comma)) {
      commas = commas_by(habit, sentence, :serial_comma)
      drafted = sentence.required_commas(:serial_comma)
      revision = Revision { drafted, attempt: Attempt { sentence, commas } }
      notebook.record(:proofread(revision), :serial_comma)
    }
  }

  expect notebook.habits_that_are(:found) == Habit.all
  tab = open_draft([right_sentences[0]], notebook: notebook)
  tab.click("Check")
  tab.click("A trip")
  var places = 0
  for at, revision in stored_desk(tab).proofreading?.revisions else [] {
    sentence = revision.attempt.sentence
    places += sentence.decisions().count(it => it.role.need(:serial_comma) != :optional)
    for gap in 0..sentence.gaps().size { tab.click(css("#draft-{at}-{gap}")) }
  }

  tab.click("Check")
  tally = stored_desk(tab).results[0].tally
  expect tally.caught + tally.missed + tally.added == places and places >= 60
  expect tab.count(css(".notes li")) == places
}
