import ../grammar/phrase { clause }
import ../phrasebook/patterns {
  Line, briefly, condition, favor, list, named, on_weekday, report, two_actions, who,
}
import ../samples { day, readings, written_as }

// The habits that someone slipped into, if she wrote one of the line's wordings in this way.
fn slips(line: Line, wording: Int, text: Str, style: ListStyle = :serial_comma) -> List<Habit> {
  attempt = written_as(line.wordings[wording], text)
  Habit.all.filter(
    habit => habit.signs_in(:written(attempt), style).any(sign => sign is :slipped(_))
  )
}

fn bus() -> Line {
  two_actions(clause("the bus", "leaves"), clause("it", "returns"))
}

test "each mistake with clauses points to its own habit" {
  rain = condition(clause("we", "stay"), "if", clause("it", "rains"))
  expect slips(bus(), 1, "The bus leaves, and returns.") == [:comma_before_and]
  expect slips(bus(), 0, "The bus leaves and it returns.") == [:no_comma_before_and]
  expect slips(rain, 1, "We stay, if it rains.") == [:comma_before_if]
  expect slips(rain, 0, "If it rains we stay.") == [:bare_opening]
  expect slips(report(clause("you", "know"), clause("we", "stay")), 1, "You know, that we stay.")
    == [:comma_before_that]
  expect slips(favor("call", "calling", "us", "will help"), 1, "Calling us, will help.")
    == [:comma_for_breath]
}

test "each mistake with an inset points to its own habit" {
  helpers = who(clause("the helpers", "meet"), "drive", readings)
  expect slips(helpers, 1, "The helpers, who drive, meet.") == [:comma_before_who]
  expect slips(helpers, 1, "The helpers, who drive meet.") == [:comma_before_who]
  expect slips(helpers, 0, "The helpers who drive meet.") == [:nothing_set_off]
  expect slips(helpers, 0, "The helpers, who drive meet.") == [:unclosed_pair]
  expect slips(named(clause("our coach", "leads"), "Ana", readings), 1, "Our coach, Ana, leads.")
    == [:comma_before_name]
  expect slips(named(clause("our coach", "leads"), "Ana", readings), 0, "Our coach Ana leads.")
    == [:nothing_set_off]
  expect slips(helpers, each(0, 1), "The helpers who drive, meet.").is_empty()
}

test "each mistake with a list or a date points to its own habit" {
  kit = list(clause("", "pack"), ["hats", "coats", "boots"])
  expect slips(kit, 0, "Pack hats, coats and boots.") == [:other_list_style]
  expect slips(kit, 0, "Pack hats, coats, and boots.", style: :no_serial_comma)
    == [:other_list_style]
  expect slips(kit, 0, "Pack, hats, coats, and boots.") == [:comma_before_list]
  expect slips(kit, 1, "Pack hats, and boots.") == [:comma_before_and]
  expect slips(on_weekday(clause("", "come on"), day), 0, "Come on Friday May 14.") == [:bare_dates]
}

fn signs(line: Line, wording: Int, text: Str) -> List<Sign> {
  Habit.comma_before_and.signs_in(:written(written_as(line.wordings[wording], text)), :serial_comma)
}

test "a right answer counts against a habit only if the habit would have got it wrong" {
  expect signs(bus(), 1, "The bus leaves and returns.")
    is [:resisted(Decision { role: :shared_subject, .. })]
  expect signs(bus(), 0, "The bus leaves, and it returns.") == []
  expect signs(bus(), 0, "The bus leaves and it returns.") == []
}

test "an optional comma is no evidence either way" {
  line = briefly(clause("we", "leave"), clause("you", "wave"))
  expect signs(line, 0, each("We leave, and you wave.", "We leave and you wave.")) == []
}

test "a missing comma where she'd take a breath says nothing about that habit" {
  line = favor("call", "calling", "us", "will help")
  attempt = written_as(line.wordings[0], "If you call us you will help.")
  expect Habit.comma_for_breath.signs_in(:written(attempt), :serial_comma) == []
}

// Some words of the rule that she's told she has, and some of the better one.
table key_words(habit: Habit) -> (Str, Str) {
  :comma_before_and    => ("before every “and.”", "a subject of its own")
  :no_comma_before_and => ("never put a comma before “and.”", "a subject of its own")
  :comma_before_if     => ("before words like “if”", "when it comes first")
  :bare_opening        => ("after an opening clause", "when it comes first")
  :comma_before_that   => ("before “that.”", "“That” ties")
  :comma_for_breath    => ("take a breath", "However long the subject")
  :comma_before_who    => ("before every “who.”", "Set off what’s extra")
  :nothing_set_off     => ("never set off", "Set off what’s extra")
  :unclosed_pair       => ("leave it open", "close it")
  :comma_before_name   => ("before every name", "Set off a name only")
  :other_list_style    => ("end lists", "Your office writes")
  :comma_before_list   => ("before a list begins", "never before the first")
  :bare_dates          => ("dates without commas", "follows the weekday")
}

test "each habit is told in its own words" {
  for habit in Habit.all {
    (rule, better) = key_words(habit)
    expect habit.rule.contains(rule) and habit.better_rule([], :serial_comma).contains(better)
  }
}
