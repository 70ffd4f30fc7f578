import ../grammar/marking { Ruling }
import ../phrasebook/topic { Topic }
import ../samples { today }
import ./writers { NarrowWriter, commas_by, narrow_writers, spot_of }

fn plan_for(topic: Topic, seed: Int) -> Plan { topic.plan(seed, today) }

fn draft_for(topic: Topic, seed: Int, notebook: Notebook, style: ListStyle) -> List<Attempt> {
  var rng = random.stream(seed, 1)
  write_draft(plan_for(topic, seed), notebook, style, edit rng)
}

fn errors_in(attempt: Attempt, style: ListStyle) -> List<Ruling> {
  attempt.rulings(style).filter(ruling => ruling.verdict.is_mistake)
}

fn count_errors(draft: [Attempt], style: ListStyle) -> Int {
  draft.sum(attempt => errors_in(attempt, style).size)
}

pub fn kinds_needed(sentence: Sentence, style: ListStyle) -> Int {
  roles = sentence.required_commas(style).map(gap => sentence.role_at(gap))
  Set.of(roles.map(role => match role {
    :list_items | :last_item => "a list"
    :weekday | :year => "a date"
    else => role.label
  })).size
}

fn expect_fair(draft: [Attempt], plan: Plan, style: ListStyle) {
  expect draft.size == 6 and count_errors(draft, style) <= 4
  expect draft.count(attempt => kinds_needed(attempt.sentence, style) >= 2) >= 2
  points = plan.sentences_to_proofread()
  for at, attempt in draft {
    expect points[at].has(attempt.sentence)

    // A comma that doesn't belong is one that some habit puts in, and a pair of them is whole.
    for error in errors_in(attempt, style).filter(ruling => ruling.verdict == :needless) {
      expect error.answer == :comma
      expect Habit.all.any(
        habit => commas_by(habit, attempt.sentence, style).has(error.decision.gap)
      )
    }
  }
}

test "a draft has six sentences, two with two kinds of comma, and four errors at most" (
  topic: Topic,
  seed: u32,
  style: ListStyle,
) {
  expect_fair(draft_for(topic, seed, Notebook(), style), plan_for(topic, seed), style)
}

test "about one draft in eight has no errors, and every count, kind and position comes up" {
  set_time_limit(120s)
  style = ListStyle.all[each(0, 1)]
  drafts = List.filled_by(400, seed => draft_for(Topic.all[seed % 3], seed, Notebook(), style))
  counts = drafts.map(draft => count_errors(draft, style))
  expect 35 <= counts.count(count => count == 0) <= 65
  for errors in 1..=4 { expect counts.count(count => count == errors) >= 60 }
  for at in 0..6 {
    expect drafts.count(draft => errors_in(draft[at], style).size > 0) >= 80
  }

  rulings = drafts.flat_map(draft => draft).flat_map(attempt => attempt.rulings(style))
  for answer in Answer.all {
    // Each half of a pair comes up about 55 times, give or take 8.
    least = if answer is :opening_only | :closing_only { 35 } else { 50 }
    expect rulings.count(ruling => ruling.verdict.is_mistake and ruling.answer == answer) >= least
  }

  for answer in [Answer.comma, Answer.no_comma] {
    expect rulings.count(ruling => ruling.verdict == :your_choice and ruling.answer == answer) >= 50
  }
}

fn slip_once(edit notebook: Notebook, writer: NarrowWriter, style: ListStyle) {
  for sentence in plan_for(:trip, 0).sentences_to_proofread().flat_map(point => point) {
    attempt = Attempt { sentence, commas: writer.commas(sentence, style) }
    if not attempt.is_right(style) {
      notebook.record(:written(attempt), style)
      return
    }
  }

  panic("she never slips")
}

fn has_error_by(writer: NarrowWriter, draft: [Attempt], style: ListStyle) -> Bool {
  draft.any(
    attempt => errors_in(attempt, style).any(
      error => spot_of(attempt.sentence, error.decision) == writer.spot
        and writer.habit.predicts(attempt.sentence, error.decision, style) == error.answer
    )
  )
}

test "a draft with errors has one that her hunch would make, at the kind of place where it has a mark" {
  set_time_limit(120s)
  writers = narrow_writers()
  (writer, style) = (writers[each(0..writers.size)], ListStyle.all[each(0, 1)])
  var notebook = Notebook()
  slip_once(edit notebook, writer, style)
  expect notebook.trail(writer.habit).marks.size == 1
  for seed in 0..12 {
    topic = Topic.all[seed % 3]
    draft = draft_for(topic, seed, notebook, style)
    expect_fair(draft, plan_for(topic, seed), style)
    expect has_error_by(writer, draft, style) == (count_errors(draft, style) > 0)

    // If only a draft with errors had such a place, its absence would give the others away.
    expect draft.any(
      attempt => attempt.sentence.decisions()
        .any(decision => spot_of(attempt.sentence, decision) == writer.spot)
    )
  }
}

test "with several habits, a draft with errors has one that any of them would make" {
  writers = narrow_writers().filter(writer => writer.habit is :bare_dates | :comma_before_if)
  var notebook = Notebook()
  for writer in writers { slip_once(edit notebook, writer, :serial_comma) }
  for seed in 0..30 {
    draft = draft_for(Topic.all[seed % 3], seed, notebook, :serial_comma)
    expect writers.any(writer => has_error_by(writer, draft, :serial_comma))
      == (count_errors(draft, :serial_comma) > 0)
  }
}
