import ../grammar/phrase { clause }
import ../grammar/samples { written_as }
import ../phrasebook/patterns {
  Line, Readings, briefly, condition, favor, list, named, on_weekday, report, two_actions, who, Day,
}

// The habits that someone slipped into, if she wrote one of the line's wordings in this way.
fn slips(line: Line, wording: Int, text: Str, style: ListStyle = :serial_comma) -> List<Habit> {
  attempt = written_as(line.wordings[wording], text)
  Habit.all.filter(habit => habit.sign_in(attempt, style) is some(:slipped(_)))
}

fn bus() -> Line {
  two_actions(clause("the bus", "leaves"), clause("it", "returns"))
}

const readings = Readings { extra: "All of them.", essential: "Some of them." }

test "each mistake with clauses points to its own habit" {
  rain = condition(clause("we", "stay"), "if", clause("it", "rains"))
  expect slips(bus(), 1, "The bus leaves, and returns.") == [:comma_before_and]
  expect slips(bus(), 0, "The bus leaves and it returns.") == [:no_comma_before_and]
  expect slips(rain, 1, "We stay, if it rains.") == [:comma_before_if]
  expect slips(rain, 0, "If it rains we stay.") == [:bare_opening]
  expect slips(report(clause("you", "know"), clause("we", "stay")), 1, "You know, that we stay.")
    == [:comma_before_that]
  expect slips(favor("call", "calling", "us", "will help"), 1, "Calling us, will help.")
    == [:comma_for_breath]
}

test "each mistake with an inset points to its own habit" {
  helpers = who(clause("the helpers", "meet"), "drive", readings)
  expect slips(helpers, 1, "The helpers, who drive, meet.") == [:comma_before_who]
  expect slips(helpers, 1, "The helpers, who drive meet.") == [:comma_before_who]
  expect slips(helpers, 0, "The helpers who drive meet.") == [:nothing_set_off]
  expect slips(helpers, 0, "The helpers, who drive meet.") == [:unclosed_pair]
  expect slips(named(clause("our coach", "leads"), "Ana", readings), 1, "Our coach, Ana, leads.")
    == [:comma_before_name]
}

test "each mistake with a list or a date points to its own habit" {
  kit = list(clause("", "pack"), ["hats", "coats", "boots"])
  expect slips(kit, 0, "Pack hats, coats and boots.") == [:other_list_style]
  expect slips(kit, 0, "Pack hats, coats, and boots.", style: :no_serial_comma)
    == [:other_list_style]
  expect slips(kit, 0, "Pack, hats, coats, and boots.") == [:comma_before_list]
  expect slips(kit, 1, "Pack hats, and boots.") == [:comma_before_and]
  day = Day { weekday: "Friday", date: "May 14", year: "2027" }
  expect slips(on_weekday(clause("", "come on"), day), 0, "Come on Friday May 14.") == [:bare_dates]
}

fn sign(line: Line, wording: Int, text: Str) -> Sign? {
  Habit.comma_before_and.sign_in(written_as(line.wordings[wording], text), :serial_comma)
}

test "a right answer counts against a habit only if the habit would have got it wrong" {
  expect sign(bus(), 1, "The bus leaves and returns.") == :resisted
  expect sign(bus(), 0, "The bus leaves, and it returns.") is none
  expect sign(bus(), 0, "The bus leaves and it returns.") == :contradicted
}

test "an optional comma is no evidence either way" {
  line = briefly(clause("we", "leave"), clause("you", "wave"))
  expect sign(line, 0, each("We leave, and you wave.", "We leave and you wave.")) is none
}
