// Takes the desk through any steps in any order, beside a plain model of the README's rules. The
// model reads the sentences and their roles from the desk, and does its own marking and counting.
import json
import ../grammar/marking { Attempt, Score }
import ../grammar/pair { Contrast }
import ../grammar/revision { Tally }
import ../grammar/role { ListStyle, Role }
import ../grammar/sentence { Gap, Sentence }
import ../phrasebook/topic { Topic }
import ../samples { today }
import ./desk { Desk, Result }
import ./round { Position }

// A careful writer follows one list style, which may not be the office's.
type Hand = careful(ListStyle, likes_optional: Bool) | every_nth_gap(Spacing)
type Spacing = Int where 1 <= it <= 3

type Step =
  | tap_sentence(Hand)
  | check_sentence
  | next_sentence
  | next_letter(Topic)
  | start_round(Contrast)
  | tap_pair(Hand)
  | check_pair
  | next_pair
  | end_round
  | set_style(ListStyle, says_yes: Bool)
  | write_letter(Hand)
  | write_list_pair(Hand)
  | start_draft(Topic)
  | tap_draft(Hand)
  | check_draft
  | proofread(Topic, Hand)

type Steps = List<Step> where it.size <= 20

fn taps(hand: Hand, sentence: Sentence) -> List<Gap> {
  sentence.gaps().filter(gap => match hand {
    :careful(style, likes_optional) => match sentence.role_at(gap).need(style) {
      :required => true
      :optional => likes_optional
      :forbidden => false
    }
    :every_nth_gap(spacing) => (gap.phrase + gap.word) % spacing == 0
  })
}

fn should_have_comma(attempt: Attempt, gap: Gap, style: ListStyle) -> Bool {
  need = attempt.sentence.role_at(gap).need(style)
  need == :required or (need == :optional and attempt.commas.has(gap))
}

// A point is hers unless it's an error that she left in a draft.
data Point { role: Role, is_right: Bool, is_hers: Bool = true }

fn points(attempt: Attempt, style: ListStyle) -> List<Point> {
  var found = List<Point>(), opening = 0
  for gap in attempt.sentence.gaps() {
    role = attempt.sentence.role_at(gap)
    is_right = attempt.commas.has(gap) == should_have_comma(attempt, gap, style)
    if gap.word == 0 and attempt.sentence.phrases[gap.phrase - 1].tag.is_inset() {
      if not is_right { found[opening].is_right = false }
    } else if not role.is_routine() or not is_right {
      if gap.word == 0 { opening = found.size }
      found.push(Point { role, is_right })
    }
  }

  found
}

// A sentence of a draft, and the gaps where she has changed it.
data Edited { drafted: Attempt, changes: List<Gap> = [] }

fn Edited.now(self) -> Attempt {
  commas = @drafted.sentence.gaps().filter(gap => @drafted.commas.has(gap) != @changes.has(gap))
  Attempt { sentence: @drafted.sentence, commas }
}

// Each gap is a place, except that the two round an inset are one.
fn places(sentence: Sentence) -> List<List<Gap>> {
  var found = List<List<Gap>>(), opening = 0
  for gap in sentence.gaps() {
    if gap.word == 0 and sentence.phrases[gap.phrase - 1].tag.is_inset() {
      found[opening].push(gap)
    } else {
      if gap.word == 0 { opening = found.size }
      found.push([gap])
    }
  }

  found
}

fn is_right_at(attempt: Attempt, place: [Gap], style: ListStyle) -> Bool {
  place.all(gap => attempt.commas.has(gap) == should_have_comma(attempt, gap, style))
}

fn tally(found: [Point]) -> Score {
  Score { right: found.count(point => point.is_right), total: found.size }
}

data Model {
  style: ListStyle,
  record: List<Point> = [],
  letter: List<Attempt> = [],
  letter_points: List<Point> = [],
  letters_sent: Int = 0,
  topic: Topic = :trip,
  // A sentence or a pair that has been checked waits here until she moves on.
  waiting_points: List<Point>? = none,
  waiting_result: Bool? = none,
  contrast: Contrast? = none,
  results: List<Bool> = [],
  draft_topic: Topic? = none,
  draft: List<Edited> = [],
  is_draft_checked: Bool = false,
  // The oldest is first.
  draft_results: List<Result> = [],
}

fn Model.check_draft(edit self) {
  topic = @draft_topic else return
  if @is_draft_checked { return }
  var total = Tally { caught: 0, missed: 0, added: 0 }
  for edited in @draft {
    for place in places(edited.drafted.sentence) {
      was_right = is_right_at(edited.drafted, place, @style)
      is_right = is_right_at(edited.now(), place, @style)
      if is_right and not was_right { total.caught += 1 }
      if not is_right and not was_right { total.missed += 1 }
      if not is_right and was_right { total.added += 1 }
      is_hers = place.any(gap => edited.changes.has(gap))
      if is_hers or not is_right {
        @record.push(Point { role: edited.drafted.sentence.role_at(place[0]), is_right, is_hers })
      }
    }
  }

  @draft_results.push(Result { date: today, topic, tally: total })
  @is_draft_checked = true
}

fn Model.restyle_draft(edit self, style: ListStyle) {
  if @is_draft_checked {
    @draft_topic = none
    @draft = []
    @is_draft_checked = false
  }

  for edit edited in @draft {
    sentence = copy edited.drafted.sentence
    for gap in sentence.gaps().filter(gap => sentence.role_at(gap) == :last_item) {
      was_right = is_right_at(edited.drafted, [gap], @style)
      edited.drafted.commas.retain(other => other != gap)
      if was_right == (style == :serial_comma) { edited.drafted.commas.push(gap) }
      edited.changes.retain(other => other != gap)
    }
  }
}

fn Model.put_sentence_away(edit self) { @letter_points.append(@waiting_points.take() else []) }

fn Model.put_pair_away(edit self) {
  if @waiting_result.take() is some(is_right) { @results.push(is_right) }
}

fn Model.begin_round(edit self, contrast: Contrast?) {
  @contrast = contrast
  @results = []
  @waiting_result = none
}

fn take_step(edit desk: Desk, edit model: Model, step: Step, seed: Int) {
  match step {
    :tap_sentence(hand) => if desk.letter.current is some(attempt) {
      for gap in taps(hand, attempt.sentence) { desk.toggle_in_letter(gap) }
    }
    :check_sentence => {
      if model.waiting_points is none and desk.letter.current is some(attempt) {
        model.letter.push(attempt)
        model.waiting_points = points(attempt, model.style)
        model.record.append(points(attempt, model.style))
      }

      desk.check_sentence()
    }
    :next_sentence => {
      model.put_sentence_away()
      desk.next_sentence()
    }
    :next_letter(topic) => {
      if model.letter.size == 6 and model.waiting_points is none {
        model = Model {
          ..model,
          letter: [],
          letter_points: [],
          letters_sent: model.letters_sent + 1,
          topic,
        }
      }

      desk.next_letter(topic, seed, today)
    }
    :start_round(contrast) => {
      if model.contrast != contrast or model.results.size == 3 { model.begin_round(contrast) }
      desk.start_round(contrast, seed, today)
    }
    :tap_pair(hand) => if desk.round?.current() is some(twins) {
      for position in Position.all {
        for gap in taps(hand, twins.at(position).sentence) { desk.toggle_in_pair(position, gap) }
      }
    }
    :check_pair => {
      if model.waiting_result is none and desk.round?.current() is some(twins) {
        both = points(twins.top, model.style) + points(twins.bottom, model.style)
        model.waiting_result = both.all(point => point.is_right)
        model.record.append(both)
      }

      desk.check_pair()
    }
    :next_pair => {
      model.put_pair_away()
      desk.next_pair()
    }
    :end_round => {
      model.begin_round(none)
      desk.end_round()
    }
    :set_style(style, says_yes) => {
      has_record = model.record.any(point => point.role == :last_item)
      if style != model.style and (says_yes or not has_record) {
        model.put_sentence_away()
        model.put_pair_away()
        model.restyle_draft(style)
        model.record.retain(point => point.role != :last_item)
        model.style = style
      }

      if says_yes { desk.forget_and_set_style(style) } else { desk.set_style(style) }
    }
    :start_draft(topic) => {
      desk.start_draft(topic, seed, today)
      if model.draft_topic is none or model.is_draft_checked {
        model.draft_topic = topic
        model.draft =
          (desk.proofreading?.revisions else []).map(it => Edited { drafted: it.attempt })
        model.is_draft_checked = false
      }
    }
    :tap_draft(hand) => for at, edited in copy model.draft {
      for gap in edited.drafted.sentence.gaps() {
        if taps(hand, edited.drafted.sentence).has(gap) == edited.now().commas.has(gap) { continue }
        desk.toggle_in_draft(at, gap)
        if model.is_draft_checked { continue }
        edit changes = model.draft[at].changes
        if changes.find(gap) is some(index) { _ = changes.remove(index) } else { changes.push(gap) }
      }
    }
    :check_draft => {
      model.check_draft()
      desk.check_draft(today)
    }
    :write_letter(_) | :write_list_pair(_) | :proofread(_, _) =>
      panic("this stands for several steps")
  }
}

// Single steps would seldom get to the end of a letter, or to a list.
fn single_steps(step: Step) -> List<Step> {
  match step {
    :write_letter(hand) => List.filled(6, hand)
      .flat_map(each_hand => [Step.next_sentence, :tap_sentence(each_hand), :check_sentence])
    :write_list_pair(hand) => [:next_pair, :start_round(:lists), :tap_pair(hand), :check_pair]
    :proofread(topic, hand) => [:start_draft(topic), :tap_draft(hand), :check_draft]
    else => [step]
  }
}

fn expect_agreement(desk: Desk, model: Model) {
  expect desk.style == model.style and desk.letters_sent == model.letters_sent
  expect desk.letter.topic == model.topic
  expect desk.letter.score == tally(model.letter_points)
  expect desk.letter.is_checked == (model.waiting_points is not none)
  expect desk.letter.fair_copy(desk.style) == model.letter.map(attempt => Attempt {
    sentence: attempt.sentence,
    commas: attempt.sentence.gaps().filter(gap => should_have_comma(attempt, gap, model.style)),
  })

  expect desk.round?.contrast == model.contrast
  expect (desk.round?.results else []) == model.results
  expect (desk.round?.is_checked else false) == (model.waiting_result is not none)
  for role in Role.all {
    expect desk.notebook.score(role) == tally(model.record.filter(point => point.role == role))
  }

  list_endings = tally(model.record.filter(point => point.role == :last_item and point.is_hers))
  expect desk.notebook.trail(:other_list_style).slip_count
    == list_endings.total - list_endings.right

  revisions = desk.proofreading?.revisions else []
  expect desk.proofreading?.topic == model.draft_topic
  expect (desk.proofreading?.is_checked else false) == model.is_draft_checked
  expect revisions.map(it => (it.as_drafted().text(), it.attempt.text()))
    == model.draft.map(edited => (edited.drafted.text(), edited.now().text()))
  expect desk.results == model.draft_results.reversed()[..min(model.draft_results.size, 10)]
}

fn follow(style: ListStyle, seed: Int, steps: [Step]) {
  var desk = Desk(style, seed, today), model = Model { style }
  for at, step in steps.flat_map(single_steps) {
    take_step(edit desk, edit model, step, seed + at)
    expect_agreement(desk, model)
  }

  // What's saved is held to its types' claims as it's read, so this is more than a round trip.
  expect json.try_decode<Desk>(json.encode(desk)) == desk
}

test "the desk agrees with a plain model, whatever the steps" (
  style: ListStyle,
  seed: u16,
  steps: Steps,
) {
  set_time_limit(120s)
  follow(style, seed, steps)
}

test "work is marked in the style that it was checked in, however it's put away" {
  (office, writer, later) =
    (ListStyle.all[each(0, 1)], ListStyle.all[each(0, 1)], ListStyle.all[each(0, 1)])
  hand = Hand.careful(writer, likes_optional: true)
  follow(office, each(0..4), [
    :write_letter(hand),
    :write_list_pair(hand),
    :write_list_pair(hand),
    :check_sentence,
    :check_pair,
    :set_style(later, says_yes: false),
    :set_style(later, says_yes: true),
    :write_list_pair(hand),
    :next_pair,
    :next_sentence,
    :next_letter(:absence),
    :write_letter(hand),
  ])
}

test "drafts are marked and listed as the model says, in among a letter and a round" {
  (office, writer) = (ListStyle.all[each(0, 1)], ListStyle.all[each(0, 1)])
  hand = Hand.careful(writer, likes_optional: true)
  steps: List<Step> = [
    :proofread(:absence, hand),
    :tap_draft(:every_nth_gap(2)),
    :check_draft,
    :tap_sentence(hand),
    :write_list_pair(hand),
    :start_draft(:trip),
    :check_draft,
    :check_sentence,
    :start_draft(:meeting),
    :tap_draft(:every_nth_gap(3)),
    :proofread(:trip, :every_nth_gap(2)),
  ]
  follow(office, 1, List.filled(4, steps).flat_map(some_steps => some_steps))
}

test "a change of style keeps an unchecked draft's errors, and puts a checked one away" {
  (office, other) = each(
    (ListStyle.serial_comma, ListStyle.no_serial_comma),
    (ListStyle.no_serial_comma, ListStyle.serial_comma),
  )
  follow(office, each(0..8), [
    :start_draft(:absence),
    :tap_draft(:every_nth_gap(2)),
    :set_style(other, says_yes: false),
    :tap_draft(:careful(office, likes_optional: true)),
    :check_draft,
    :start_draft(:meeting),
    :tap_draft(:careful(other, likes_optional: false)),
    :set_style(office, says_yes: false),
    :set_style(office, says_yes: true),
    :check_draft,
    :set_style(other, says_yes: true),
    :check_draft,
  ])
}
