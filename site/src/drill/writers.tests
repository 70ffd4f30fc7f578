// Imaginary writers, each with a private rule or two. They go by the words and the tags, and don't
// ask the habits what they predict.
import ../grammar/role { ListStyle, Role }
import ../grammar/sentence { Decision, Gap, Sentence }
import ../habits/habit { Habit }
import ../habits/notebook { Notebook }
import ../phrasebook/topic { Topic }
import ../samples { today }
import ./desk { Desk }

pub fn commas_by(habit: Habit, sentence: Sentence, style: ListStyle) -> List<Gap> {
  commas_by_all([habit], sentence, style)
}

// Where two of her rules disagree about a gap, she follows the first.
pub fn commas_by_all(habits: [Habit], sentence: Sentence, style: ListStyle) -> List<Gap> {
  required = sentence.required_commas(style)
  sentence.gaps().filter(gap => {
    quirks = habits.filter_map(habit => quirk(habit, sentence, gap, style))
    quirks.first() else required.has(gap)
  })
}

// Whether she puts a comma here, or none if she just does what's required.
fn quirk(habit: Habit, sentence: Sentence, gap: Gap, style: ListStyle) -> Bool? {
  if gap.word > 0 { return none }
  word = sentence.word_after(gap)
  (left, right) = (sentence.phrases[gap.phrase - 1].tag, sentence.phrases[gap.phrase].tag)
  beside = [left, right]
  match habit {
    :comma_before_and if word == "and" => true
    :no_comma_before_and if word == "and" => false
    :comma_before_if
      if word is "if" | "when" | "until" | "after" | "as" and right == :closing_clause => true
    :bare_opening if left == :opening_clause => false
    :comma_before_that if word == "that" => true
    :comma_for_breath if left == :long_subject => true
    :comma_before_who if word == "who" => true
    :nothing_set_off if beside.has(:extra_detail) or beside.has(:extra_name) => false
    :unclosed_pair if left is :extra_detail | :extra_name | :year | :interruption | :addressee =>
      false
    :comma_before_name if beside.has(:essential_name) => true
    :other_list_style if right == :last_item => style == :no_serial_comma
    :comma_before_list if right == :first_item => true
    :bare_dates if left == :weekday or beside.has(:year) => false
    else => none
  }
}

// A kind of place is a role, and for a detail it's also the word that the detail begins with.
pub data Spot { role: Role, word: Text }

pub fn spot_of(sentence: Sentence, decision: Decision) -> Spot {
  is_detail = decision.role is :extra_detail | :essential_detail
  Spot { role: decision.role, word: if is_detail { sentence.word_after(decision.gap) } else { "" } }
}

// She follows her rule at just one kind of place, and gets everything else right.
pub data NarrowWriter { habit: Habit, spot: Spot }

pub fn NarrowWriter.commas(self, sentence: Sentence, style: ListStyle) -> List<Gap> {
  (hers, required) = (commas_by(@habit, sentence, style), sentence.required_commas(style))
  sentence.gaps().filter(gap => {
    is_her_spot = spot_of(sentence, sentence.decision_at(gap)) == @spot
    if is_her_spot { hers.has(gap) } else { required.has(gap) }
  })
}

// One for each habit, at each kind of place in the phrasebook that it gets wrong.
pub fn narrow_writers() -> List<NarrowWriter> {
  var writers = List<NarrowWriter>()
  lines = Topic.all.flat_map(topic => topic.plan(0, today).points).flat_map(point => point.lines)
  for sentence in lines.flat_map(line => line.wordings) {
    for decision in sentence.decisions() {
      for habit in Habit.all.filter(habit => habit.is_trap(sentence, decision, :serial_comma)) {
        writer = NarrowWriter { habit, spot: spot_of(sentence, decision) }
        if not writers.has(writer) { writers.push(writer) }
      }
    }
  }

  writers
}

// Finishes the letter with these commas, and starts one on the next topic from `next_seed`.
pub fn write_letter(
  edit desk: Desk,
  next_seed: Int,
  commas: fn(Sentence) -> List<Gap>,
  after_check: fn(Notebook) = expect_nothing,
) {
  while desk.letter.current is some(attempt) {
    for gap in commas(copy attempt.sentence) { desk.toggle_in_letter(gap) }
    desk.check_sentence()
    after_check(desk.notebook)
    desk.next_sentence()
  }

  desk.next_letter(Topic.all[(desk.letters_sent + 1) % 3], next_seed, today)
}

pub fn expect_nothing(_: Notebook) {}
