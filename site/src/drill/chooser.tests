import ../grammar/phrase { clause }
import ../phrasebook/patterns { Day, in_year, on_weekday }

test "a hunch or a habit is mostly tested at the kind of place where it has marks" {
  (lead, day) = (clause("", "come on"), Day { weekday: "Friday", date: "May 14", year: "2027" })
  lines = [on_weekday(lead, day), in_year(lead, day, "at nine")]
  marked = lines[each(0, 1)].wordings[0]
  var notebook = Notebook()
  for _ in 0..each(1, 3) { notebook.record(Attempt { sentence: marked }, :serial_comma) }

  var rng = random.new(1), times = 0
  for _ in 0..200 {
    if choose_sentence(lines, [], notebook, :serial_comma, edit rng) == marked { times += 1 }
  }

  // It's one wording of four.
  expect times > 100
}
