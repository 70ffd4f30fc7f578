import ../habits/habit { Habit }
import ../samples { today }

test "each of a habit's three pairs has a trap for it, and the pairs differ" {
  habit = Habit.all[each(0..Habit.all.size)]
  round = Round(habit.contrast, each(0..15), today)
  expect Set.of(round.pairs.map(twins => twins.top.text())).size == 3
  for twins in round.pairs {
    for style in ListStyle.all {
      expect Position.all.any(position => habit.has_trap_in(twins.at(position).sentence, style))
    }
  }
}

test "the comma can't be guessed from the order" {
  var on_top = 0
  for seed in 0..100 {
    on_top += Round(:subjects, seed, today).pairs
      .count(twins => twins.top.sentence.needs_comma(:serial_comma))
  }

  expect 120 <= on_top <= 180
}

test "a pair is right only if both of its sentences are" {
  var round = Round(:subjects, 1, today)

  // The first pair gets its comma, the second gets none, and the third gets one in both sentences.
  for number, twins in copy round.pairs {
    for position in Position.all {
      is_needed = twins.at(position).sentence.needs_comma(:serial_comma)
      if number == 2 or (number == 0 and is_needed) {
        round.toggle(position, Gap { phrase: 1, word: 0 })
      }
    }

    round.advance(:serial_comma)
    expect round.check() is not none
    expect round.check() is none
    round.advance(:serial_comma)
  }

  expect round.results == [true, false, false] and round.current() is none
}
