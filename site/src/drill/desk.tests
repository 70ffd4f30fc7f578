import ../grammar/marking { Attempt }

fn today() -> Date { Date.of(2027, 1, 8) else panic("not a date") }

fn current(desk: Desk) -> Attempt { desk.letter.current else panic("the letter is complete") }

fn answer_well(edit desk: Desk) {
  for gap in current(desk).sentence.required_commas(desk.style) { desk.toggle_in_letter(gap) }
  desk.check_sentence()
}

test "a letter has six sentences, and a careful writer gets them all right" (
  style: ListStyle,
  seed: u16,
) {
  var desk = Desk(style, seed, today())
  for _ in 0..6 {
    answer_well(edit desk)
    desk.next_sentence()
  }

  expect desk.letter.current is none and desk.letter.fair_copy(style).size == 6
  expect desk.letter.score.right == desk.letter.score.total >= 6
}

test "steps that come out of turn do nothing" {
  var desk = Desk(:serial_comma, 1, today())
  start = desk
  desk.next_sentence()
  desk.next_letter(:meeting, 2, today())
  expect desk == start

  desk.check_sentence()
  checked = desk
  desk.check_sentence()
  desk.toggle_in_letter(current(desk).sentence.gaps()[0])
  expect desk == checked
}

test "a change of style restyles the letter, and leaves a right answer right" {
  var desk = Desk(:serial_comma, 0, today())
  for seed in 1..100 {
    answer_well(edit desk)
    if current(desk).sentence.phrases.any(phrase => phrase.tag == :last_item) { break }
    desk.next_sentence()
    desk.next_letter(:trip, seed, today())
  }

  before = current(desk).text()
  desk.set_style(:no_serial_comma)
  expect before.contains(", and ")
  expect desk.letter.fair_copy(desk.style).last().map(attempt => attempt.text())
    == before.replace(", and ", " and ")
  expect desk.letter.score.right == desk.letter.score.total
}
