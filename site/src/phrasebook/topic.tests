// The phrases are written by hand, so these tests proofread them.
import ../grammar/pair { Contrast }
import ../grammar/sentence { Sentence }
import ./draft { school_day, spelled_out }
import ./patterns { Day, Line }

fn friday() -> Date { Date.of(2027, 1, 8) else panic("not a date") }

fn lines(topic: Topic, seed: Int) -> List<Line> {
  topic.draft(seed, friday()).points.flat_map(point => point)
}

fn sentences(topic: Topic, seed: Int) -> List<Sentence> {
  lines(topic, seed).flat_map(line => line.wordings)
}

// A comma could be argued for beside any of these, so none may hide in a gap that's called routine.
const turning_words = [
  "and", "but", "or", "so", "yet", "that", "which", "who", "where", "if", "when", "while",
  "because", "although", "though", "unless", "until", "since", "however", "too", "also", "such",
  "including",
]

test "no phrase hides a comma, or a place where one might go" {
  for sentence in sentences(Topic.all[each(0..Topic.all.size)], each(0..12)) {
    expect not sentence.written_with([]).contains(",")
    for gap in sentence.gaps() {
      word = sentence.word_after(gap)
      if sentence.role_at(gap).is_routine() { expect not turning_words.any(turn => turn == word) }
    }
  }
}

test "every sentence has something to decide" {
  for sentence in sentences(Topic.all[each(0..Topic.all.size)], 0) {
    expect sentence.decisions().any(decision => not decision.role.is_routine())
  }
}

test "a comma between clauses is required only if both are long" {
  for sentence in sentences(Topic.all[each(0..Topic.all.size)], each(0..12)) {
    sizes = sentence.phrases.map(phrase => phrase.words.size - phrase.link_size)
    if sentence.phrases.any(phrase => phrase.tag == :second_clause) {
      expect sizes.all(size => size >= 5)
    }

    if sentence.phrases.any(phrase => phrase.tag == :short_clause) {
      expect sizes.all(size => size <= 5)
    }
  }
}

fn plain_words(sentence: Sentence) -> List<Text> {
  sentence.phrases.flat_map(phrase => phrase.words)
}

test "the sentences of a pair differ by four words at most, or by one item of a list" {
  for pair in lines(Topic.all[each(0..Topic.all.size)], each(0..12)).filter_map(line => line.pair) {
    var longer = pair.with_comma.phrases
      .filter(phrase => phrase.tag != :middle_item)
      .flat_map(phrase => phrase.words)
    var differences = 0
    for word in plain_words(pair.without) {
      if longer.find(word) is some(at) { _ = longer.remove(at) } else { differences += 1 }
    }

    expect differences <= 1 and longer.size <= 4
    if pair.with_comma.meaning is not none {
      expect pair.with_comma.meaning != pair.without.meaning
    }
  }
}

test "every topic has a pair for every contrast" {
  pairs = lines(Topic.all[each(0..Topic.all.size)], 0).filter_map(line => line.pair)
  for contrast in Contrast.all { expect pairs.any(pair => pair.contrast == contrast) }
}

test "an event falls on a real weekday" {
  expect spelled_out(friday()) == Day { weekday: "Friday", date: "January 8", year: "2027" }
  var rng = random.new(each(0..20))
  day = school_day(edit rng, friday(), 3)
  expect "{day.weekday} {day.date}" is "Monday January 25" | "Tuesday January 26"
    | "Wednesday January 27" | "Thursday January 28" | "Friday January 29"
}
