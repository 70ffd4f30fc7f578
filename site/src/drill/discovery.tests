// Imaginary writers work at the desk, and the page has to find out just the rules that are theirs.
import ../grammar/pair { Contrast }
import ../grammar/role { ListStyle, Need }
import ../grammar/sentence { Gap, Sentence }
import ../habits/habit { Habit }
import ../samples { today }
import ./desk { Desk }
import ./round { Position }
import ./writers { commas_by, commas_by_all, narrow_writers, write_letter }

test "a writer's private rule is found within ten letters, and no rule that isn't hers" {
  habit = Habit.all[each(0..Habit.all.size)]
  style = each(ListStyle.serial_comma, ListStyle.no_serial_comma)
  seed = each(100, 200, 300)
  var desk = Desk(style, seed, today)
  for letter in 1..=10 {
    write_letter(edit desk, seed + letter, sentence => commas_by(habit, sentence, style))
  }

  // A rule about every "and" does clash with one of the list styles.
  clashes =
    (habit, style) is (:comma_before_and, :no_serial_comma) | (:no_comma_before_and, :serial_comma)
  expected: List<Habit> = if clashes { [habit, :other_list_style] } else { [habit] }
  expect desk.notebook.habits_that_are(:found) == expected
  expect desk.notebook.habits_that_are(:suspected).is_empty()
}

test "a writer who uses every optional comma, or none, is suspected of nothing" {
  unwanted = each(Need.forbidden, Need.optional)
  var desk = Desk(:serial_comma, 0, today)
  for seed in 1..=12 {
    write_letter(edit desk, seed, sentence => sentence.gaps().filter(gap => {
      need = sentence.role_at(gap).need(:serial_comma)
      need != :forbidden and need != unwanted
    }))

    expect desk.notebook.habits_that_are(:suspected).is_empty()
  }

  expect desk.notebook.habits_that_are(:clear) == Habit.all
}

fn expect_both_found(first: Habit, second: Habit, seed: Int) {
  var desk = Desk(:serial_comma, seed, today)
  for letter in 1..=10 {
    write_letter(
      edit desk,
      seed + letter,
      sentence => commas_by_all([first, second], sentence, :serial_comma),
      after_check: notebook => for trail in [notebook.trail(first), notebook.trail(second)] {
        expect trail.slip_count == 0 or trail.standing() is :suspected | :found
      },
    )
  }

  expect desk.notebook.habits_that_are(:found)
    == Habit.all.filter(it => it == first or it == second)
}

test "two rules that meet at one kind of place are both found, and neither is ever cleared" {
  set_time_limit(120s)
  (first, second) =
    each((Habit.nothing_set_off, Habit.unclosed_pair), (Habit.comma_for_breath, Habit.bare_opening))
  expect_both_found(first, second, 100 * each(0..20))
}

// Before the chooser put an overdue rule ahead of a habit, this writer had a rule that wasn't found
// on three seeds of 2,000. These are two of them.
test "a second rule is found in time, though chance would keep setting sentences for the first" {
  expect_both_found(:comma_for_breath, :bare_opening, each(43_700, 102_500))
}

fn play_round(edit desk: Desk, contrast: Contrast, commas: fn(Sentence) -> List<Gap>) {
  desk.start_round(contrast, 1, today)
  while desk.round?.current() is some(twins) {
    for position in Position.all {
      for gap in commas(twins.at(position).sentence) { desk.toggle_in_pair(position, gap) }
    }

    desk.check_pair()
    desk.next_pair()
  }
}

test "every habit survives a round that follows it, and is broken by one that's right" {
  habit = Habit.all[each(0..Habit.all.size)]
  style = each(ListStyle.serial_comma, ListStyle.no_serial_comma)
  var desk = Desk(style, 0, today)
  play_round(edit desk, habit.contrast, sentence => commas_by(habit, sentence, style))
  expect desk.notebook.trail(habit).standing() == :found
  play_round(edit desk, habit.contrast, sentence => sentence.required_commas(style))
  expect desk.notebook.trail(habit).standing() == :broken
}

test "a writer who always slips at one kind of place is found out, and is never told she's stopped" {
  set_time_limit(300s)
  writers = narrow_writers()
  (writer, style) = (writers[each(0..writers.size)], ListStyle.all[each(0, 1)])
  var desk = Desk(style, 0, today), letters_since_slip = 0
  for letter in 1..=60 {
    write_letter(
      edit desk,
      100 * Int(style) + letter,
      sentence => writer.commas(sentence, style),
      after_check: notebook => { expect notebook.habits_that_are(:broken) == [] },
    )

    // A rare kind of place may be slow to come up, so the count begins at her first slip.
    if desk.notebook.trail(writer.habit).slip_count > 0 { letters_since_slip += 1 }
    if letters_since_slip == 15 { break }
  }

  expect desk.notebook.trail(writer.habit).standing() == :found
  for contrast in Contrast.all {
    play_round(edit desk, contrast, sentence => writer.commas(sentence, style))
    expect desk.notebook.trail(writer.habit).standing() == :found
  }

  // Once she does stop, letters alone clear every mark.
  for seed in 1..=15 {
    write_letter(edit desk, seed, sentence => sentence.required_commas(style))
  }

  expect desk.notebook.trail(writer.habit).standing() == :broken
}
