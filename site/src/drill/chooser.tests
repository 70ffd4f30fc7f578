import ../grammar/phrase { clause }
import ../phrasebook/patterns { in_year, on_weekday, two_actions }
import ../phrasebook/topic { Topic }
import ../samples { day, today }

test "a hunch or a habit is mostly tested at the kind of place where it has marks" {
  lead = clause("", "come on")
  lines = [on_weekday(lead, day), in_year(lead, day, "at nine")]
  marked = lines[each(0, 1)].wordings[0]
  var notebook = Notebook()
  for _ in 0..each(1, 3) {
    notebook.record(:written(Attempt { sentence: marked }), :serial_comma)
  }

  var rng = random.new(1), times = 0
  for _ in 0..200 {
    if choose_sentence(lines, [], notebook, :serial_comma, edit rng) == marked { times += 1 }
  }

  // It's one wording of four.
  expect times > 100
}

// She has left this many sentences bare, each with one decision, and has just that one habit.
fn after_slips(count: Int) -> (Notebook, Line) {
  sentence = two_actions(clause("the bus", "leaves"), clause("it", "returns")).wordings[0]
  var notebook = Notebook()
  for _ in 0..count {
    notebook.record(:written(Attempt { sentence }), :serial_comma)
  }

  (notebook, Line { wordings: [sentence], pair: none })
}

fn times_preferred(sentence: Sentence, rival: Line, notebook: Notebook) -> Int {
  lines = [Line { wordings: [sentence], pair: none }, copy rival]
  var rng = random.new(1), times = 0
  for _ in 0..200 {
    if choose_sentence(lines, [], notebook, :serial_comma, edit rng) == sentence { times += 1 }
  }

  times
}

test "a habit comes before a new rule at first, but doesn't keep any rule from being tried" {
  habit = Habit.all[each(0..Habit.all.size)]
  if habit == :no_comma_before_and { return }
  sentence = Topic.trip.plan(0, today).points
      .flat_map(point => point.lines)
      .flat_map(line => line.wordings)
      .first_where(it => habit.has_trap_in(it, :serial_comma))
    else panic("nothing tries this habit")

  (early, rival) = after_slips(3)
  expect times_preferred(sentence, rival, early) < 100
  expect times_preferred(sentence, rival, after_slips(40).0) > 100
}
