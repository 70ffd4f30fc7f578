// How often errors and dates come up, over hundreds of letters and drafts.
import ../grammar/phrase { Tag }
import ../grammar/role { ListStyle }
import ../grammar/sentence { Sentence }
import ../habits/notebook { Notebook }
import ../phrasebook/topic { Topic }
import ../samples { today }
import ./desk { Desk }
import ./letter { Letter }
import ./teacher { kinds_needed }

type DateForm = with_weekday | with_year | full_in_middle | full_at_end

fn date_form(sentence: Sentence) -> DateForm? {
  tags = sentence.phrases.map(phrase => phrase.tag)
  match (tags.has(:weekday), tags.has(:year)) {
    (true, true) => if tags.last() == Tag.year { :full_at_end } else { :full_in_middle }
    (true, false) => :with_weekday
    (false, true) => :with_year
    (false, false) => none
  }
}

test "in letters, each full date comes up about as often as a weekday or a year alone" {
  set_time_limit(120s)
  topic = Topic.all[each(0..Topic.all.size)]
  forms = List
    .filled_by(400, seed => Letter(topic, seed, today, Notebook(), :serial_comma))
    .filter_map(letter => date_form(try letter.current?.sentence))

  // A new writer's first sentence has each form about one time in nine.
  for form in DateForm.all { expect 28 <= forms.count(it => it == form) <= 62 }
}

test "drafts have from none to four errors, and each form of date comes up on every topic" {
  set_time_limit(120s)
  style = ListStyle.all[each(0, 1)]
  var desk = Desk(style, 0, today), errors = List<Int>(), seen = List<(Topic, DateForm)>()
  for seed in 0..300 {
    topic = Topic.all[seed % 3]
    desk.start_draft(topic, seed, today)
    sentences = (desk.proofreading?.revisions else []).map(revision => revision.attempt.sentence)
    expect sentences.count(sentence => sentence.needs_two_kinds()) >= 2
    expect sentences.count(sentence => kinds_needed(sentence, style) >= 2) >= 2
    for form in sentences.filter_map(date_form) { seen.push((topic, form)) }
    desk.check_draft(today)
    errors.push(desk.results[0].tally.errors())
  }

  expect errors.all(count => count <= 4) and [1, 2, 3, 4].all(count => errors.has(count))

  // About one draft in eight has none.
  expect 15 <= errors.count(count => count == 0) <= 60
  for form in DateForm.all {
    for topic in Topic.all { expect seen.has((topic, form)) }

    // Each form is in about one draft in six.
    expect 30 <= seen.count(it => it.1 == form) <= 70
  }
}
