import ../grammar/marking { Attempt }
import ../habits/habit { Habit }
import ../samples { today }
import ./writers { commas_by, write_letter }

fn current(desk: Desk) -> Attempt { desk.letter.current else panic("the letter is complete") }

fn answer_well(edit desk: Desk) {
  for gap in current(desk).sentence.required_commas(desk.style) { desk.toggle_in_letter(gap) }
  desk.check_sentence()
}

test "a letter has six sentences, and a careful writer gets them all right" (
  style: ListStyle,
  seed: u16,
) {
  var desk = Desk(style, seed, today)
  for _ in 0..6 {
    answer_well(edit desk)
    desk.next_sentence()
  }

  expect desk.letter.current is none and desk.letter.fair_copy(style).size == 6
  expect desk.letter.score.right == desk.letter.score.total >= 6
}

test "steps that come out of turn do nothing" {
  var desk = Desk(:serial_comma, 1, today)
  start = desk
  desk.next_sentence()
  desk.next_letter(:meeting, 2, today)
  expect desk == start

  desk.check_sentence()
  checked = desk
  desk.check_sentence()
  desk.toggle_in_letter(current(desk).sentence.gaps()[0])
  expect desk == checked
}

test "a change of style restyles the letter, and leaves a right answer right" {
  var desk = Desk(:serial_comma, 0, today)
  for seed in 1..100 {
    answer_well(edit desk)
    if current(desk).sentence.phrases.any(phrase => phrase.tag == :last_item) { break }
    desk.next_sentence()
    desk.next_letter(:trip, seed, today)
  }

  before = current(desk).text()
  desk.forget_and_set_style(:no_serial_comma)
  expect before.contains(", and ")
  expect desk.letter.fair_copy(desk.style).last().map(attempt => attempt.text())
    == before.replace(", and ", " and ")
  expect desk.letter.score.right == desk.letter.score.total
}

test "an unfinished round is taken up again, unless another kind is asked for" {
  var desk = Desk(:serial_comma, 0, today)
  desk.start_round(:lists, 1, today)
  desk.check_pair()
  desk.forget_and_set_style(:no_serial_comma)
  desk.start_round(:lists, 2, today)
  expect desk.round.map(round => (round.results, round.is_checked)) == ([false], false)
  desk.start_round(:names, 3, today)
  expect desk.round.map(round => (round.contrast, round.results.size)) == (Contrast.names, 0)
}

test "a change of style forgets only how the writer ends her lists" {
  var desk = Desk(:no_serial_comma, 0, today)
  for seed in 1..=10 {
    write_letter(
      edit desk,
      seed,
      sentence => commas_by(:comma_before_and, sentence, :no_serial_comma),
    )
  }

  desk.forget_and_set_style(:no_serial_comma)
  expect desk.notebook.habits_that_are(:found) == [:comma_before_and, :other_list_style]
  desk.forget_and_set_style(:serial_comma)
  expect desk.notebook.habits_that_are(:found) == [:comma_before_and]
  expect desk.notebook.score(:last_item).total == 0
}

test "drafts that she leaves untouched test no habit, and the latest ten results are kept" {
  set_time_limit(120s)
  var desk = Desk(:serial_comma, 0, today), results = List<Result>()
  first_letter = desk.letter
  for seed in 0..200 {
    (topic, date) = (Topic.all[seed % 3], Date.from_day_number(today.day_number() + seed))
    desk.start_draft(topic, seed, today)
    desk.check_draft(date)
    result = desk.results[0]
    expect (result.date, result.topic) == (date, topic)
    expect result.tally.caught == 0 and result.tally.added == 0
    results.insert(0, result)
  }

  expect desk.results == results[..10]
  expect desk.notebook.habits_that_are(:untested) == Habit.all
  expect desk.letter == first_letter
}
