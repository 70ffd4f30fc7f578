// The phrases are written by hand, so these tests proofread them.
import ../grammar/pair { Contrast }
import ../grammar/sentence { Sentence }
import ../habits/habit { Habit }
import ./calendar { school_day, spelled_out }
import ./patterns { Day, Line }

fn date(year: Int, month: Int, day: Int) -> Date {
  Date.of(year, month, day) else panic("not a date")
}

fn friday() -> Date { date(2027, 1, 8) }

fn lines(topic: Topic, seed: Int) -> List<Line> {
  topic.plan(seed, friday()).points.flat_map(point => point.lines)
}

fn sentences(topic: Topic, seed: Int) -> List<Sentence> {
  topic.plan(seed, friday()).sentences_to_proofread().flat_map(point => point)
}

test "each topic has eight sentences or more that need two kinds of comma, and some for each point" {
  points = Topic.all[each(0..Topic.all.size)].plan(0, friday()).sentences_to_proofread()
  counts = points.map(point => point.count(sentence => sentence.needs_two_kinds()))
  expect counts.sum() >= 8 and counts.all(count => count >= 1)
}

// A comma could be argued for beside any of these, so none may hide in a gap that's called routine.
const turning_words = [
  "and", "but", "or", "so", "yet", "that", "which", "who", "where", "if", "when", "while",
  "because", "although", "though", "unless", "until", "since", "however", "too", "also", "such",
  "including",
]

test "no phrase hides a comma, or a place where one might go" {
  for sentence in sentences(Topic.all[each(0..Topic.all.size)], each(0..12)) {
    expect not sentence.written_with([]).contains(",")
    for gap in sentence.gaps() {
      word = sentence.word_after(gap)
      if sentence.role_at(gap).is_routine() { expect not turning_words.any(turn => turn == word) }
    }
  }
}

test "every sentence has something to decide" {
  for sentence in sentences(Topic.all[each(0..Topic.all.size)], 0) {
    expect sentence.decisions().any(decision => not decision.role.is_routine())
  }
}

// With two places of one kind, a right answer could take away the mark that a slip had just earned.
test "no sentence tests a habit twice at one kind of place, and only a full date tests one twice" {
  for sentence in sentences(Topic.all[each(0..Topic.all.size)], 0) {
    decisions = sentence.decisions()
    for habit in Habit.all {
      roles = decisions
        .filter(decision => habit.predicts(sentence, decision, :serial_comma) is not none)
        .map(decision => decision.role)
      expect roles.size <= 1 or (habit == :bare_dates and roles == [:weekday, :year])
    }
  }
}

test "a comma between clauses is required only if both are long" {
  for sentence in sentences(Topic.all[each(0..Topic.all.size)], each(0..12)) {
    sizes = sentence.phrases.map(phrase => phrase.words.size - phrase.link_size)
    if sentence.phrases.find_where(phrase => phrase.tag == :second_clause) is some(join) {
      start = if sentence.phrases[0].tag is :opening_clause | :opening_phrase { 1 } else { 0 }
      expect sizes[start..join].sum() >= 5 and sizes[join..].sum() >= 5
    }

    if sentence.phrases.any(phrase => phrase.tag == :short_clause) {
      expect sizes.all(size => size <= 5)
    }
  }
}

// A required or forbidden comma is fair only after the kind of word or phrase that the rule is
// about.
test "each phrase is the kind of thing that its tag says" {
  for sentence in sentences(Topic.all[each(0..Topic.all.size)], each(0..12)) {
    for phrase in sentence.phrases {
      link = phrase.link()
      expect match phrase.tag {
        :second_clause => link is "and" | "but" | "so" and phrase.subject_size > 0
        // A clause with "since" or "although" could take a comma at the end of a sentence.
        :closing_clause => link is "if" | "when" | "until" | "after" | "as soon as"
        :opening_clause => phrase.link_size > 0 and phrase.subject_size > 0
        // A longer opening would need its comma.
        :opening_phrase => phrase.words.size <= 3 and phrase.link_size == 0
        else => true
      }
    }
  }
}

// A gap's role goes by just the two tags beside it. So a new pattern could get the wrong one, by
// ending an opening with a date, say, or a clause with a name that says which.
test "the gap before a clause, a reason or a closing “too” follows the rule for that phrase" {
  for sentence in sentences(Topic.all[each(0..Topic.all.size)], 0) {
    for gap in sentence.gaps().filter(gap => gap.word == 0) {
      role = sentence.role_at(gap)
      closes_pair = sentence.decision_at(gap).closing == gap
      if closes_pair and role.need(:serial_comma) == :required { continue }
      expect match sentence.phrases[gap.phrase].tag {
        :main_clause | :opening_clause =>
          role is :opening_clause | :opening_phrase | :opening_however
        :second_clause => role == :joined_clauses
        :short_clause => role == :short_clauses
        :closing_clause => role == :closing_clause
        :that_clause => role == :before_that
        :reason => role == :added_reason
        :too => role == :closing_too
        else => true
      }
    }
  }
}

fn plain_words(sentence: Sentence) -> List<Text> {
  sentence.phrases.flat_map(phrase => phrase.words)
}

test "the sentences of a pair differ by four words at most, or by one item of a list" {
  for pair in lines(Topic.all[each(0..Topic.all.size)], each(0..12)).filter_map(line => line.pair) {
    var longer = pair.with_comma.phrases
      .filter(phrase => phrase.tag != :middle_item)
      .flat_map(phrase => phrase.words)
    var differences = 0
    for word in plain_words(pair.without) {
      if longer.find(word) is some(at) { _ = longer.remove(at) } else { differences += 1 }
    }

    expect differences <= 1 and longer.size <= 4
    if pair.with_comma.meaning is not none {
      expect pair.with_comma.meaning != pair.without.meaning
    }
  }
}

test "every topic has a pair for every contrast" {
  pairs = lines(Topic.all[each(0..Topic.all.size)], 0).filter_map(line => line.pair)
  for contrast in Contrast.all { expect pairs.any(pair => pair.contrast == contrast) }
}

test "an event falls on a real weekday" {
  expect spelled_out(friday()) == Day { weekday: "Friday", date: "January 8", year: "2027" }
  var rng = random.new(each(0..20))
  day = school_day(edit rng, friday(), 3)
  expect "{day.weekday} {day.date}" is "Monday January 25" | "Tuesday January 26"
    | "Wednesday January 27" | "Thursday January 28" | "Friday January 29"
}

test "dates are right across a new year and a leap day, and on a weekend" {
  expect spelled_out(date(2027, 12, 31))
    == Day { weekday: "Friday", date: "December 31", year: "2027" }
  expect spelled_out(date(2028, 2, 29))
    == Day { weekday: "Tuesday", date: "February 29", year: "2028" }
  expect spelled_out(date(2100, 3, 7)) == Day { weekday: "Sunday", date: "March 7", year: "2100" }
  expect List
      .filled_by(12, at => spelled_out(date(2027, at + 1, 1)).date.replace(" 1", ""))
      .join(" ")
    == "January February March April May June July August September October November December"
}

test "an absence was in the last two weeks, and an event is two to four weeks away" (
  day_number: u16,
  seed: u16,
  topic: Topic,
) {
  today = Date.from_day_number(Int(day_number) + 20_000)
  (first, last) = if topic == :absence { (-14, -1) } else { (14, 28) }
  var school_days = List<Text>()
  for distance in first..=last {
    day = spelled_out(Date.from_day_number(today.day_number() + distance))
    if day.weekday is not "Saturday" | "Sunday" {
      school_days.extend([" {day.weekday}, {day.date}.", " {day.date}, {day.year}, "])
    }
  }

  dated = topic.plan(seed, today).pairs().filter(pair => pair.contrast == :dates)
  expect dated.size == 2
  for pair in dated {
    expect school_days.any(day => pair.with_comma.text(:serial_comma).contains(day))
  }
}

const month_names: List<Text> = [
  "January", "February", "March", "April", "May", "June", "July", "August", "September", "October",
  "November", "December",
]

// Zeller's rule, which shares nothing with the library's calendar.
fn weekday_of(when: Date) -> Text {
  (year, month): (Int, Int) = if when.month < 3 {
    (when.year - 1, when.month + 12)
  } else {
    (when.year, when.month)
  }

  names: List<Text> = ["Saturday", "Sunday", "Monday", "Tuesday", "Wednesday", "Thursday", "Friday"]
  names[(when.day + 13 * (month + 1) / 5 + year + year / 4 - year / 100 + year / 400) % 7]
}

// Reads each full date back from its words.
fn expect_real_dates(topic: Topic, seed: Int, today: Date) {
  var count = 0
  for sentence in topic.plan(seed, today).sentences_to_proofread().flat_map(point => point) {
    at = sentence.phrases.find_where(phrase => phrase.tag == :weekday) else continue
    words = sentence.phrases[at..].flat_map(phrase => phrase.words)
    [weekday, month, day, year, ..] = words else continue
    when = date(
      year.to_int() else panic("not a year"),
      1 + (month_names.find(month) else panic("not a month")),
      day.to_int() else panic("not a day"),
    )
    expect weekday == weekday_of(when) and weekday is not "Saturday" | "Sunday"
    distance = when.day_number() - today.day_number()
    expect if topic == :absence { -14 <= distance <= -1 } else { 14 <= distance <= 28 }
    count += 1
  }

  expect count == 4
}

test "the weekday, the day and the year of a full date agree with the calendar" (
  day_number: u16,
  seed: u16,
  topic: Topic,
) {
  expect_real_dates(topic, seed, Date.from_day_number(Int(day_number) + 20_000))
}

test "a full date has its own year, where that isn't the letter's" {
  today = each(date(2026, 12, 9), date(2026, 12, 31), date(2027, 1, 1), date(2027, 1, 9))
  expect_real_dates(Topic.all[each(0..Topic.all.size)], each(0..8), today)
}
