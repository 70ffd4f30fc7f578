// Reads each meaning as the writer has to, by its words and with no help from the tags.
import ../grammar/role { Role }
import ../grammar/sentence { Sentence }
import ../samples { today }
import ./examples { example_of }
import ./topic { Topic }

// A new meaning has to use one of these, or add its own words here.
const words_for_all = ["only one ", "has one ", "all of ", "every ", "the whole "]
const words_for_some = ["two ", "several ", "some "]

// If the subject already names all that there are, the inset picks nothing out and is set off.
pub fn calls_for_commas(meaning: Str) -> Bool {
  text = meaning.lower_ascii()
  is_all = words_for_all.any(words => text.contains(words))
  is_some = words_for_some.any(words => text.contains(words))
  if is_all == is_some {
    panic("this doesn't say whether all or some are meant: {meaning}")
  }

  is_all
}

fn sentences_with_meanings(seed: Int) -> List<Sentence> {
  lines = Topic.all.flat_map(topic => topic.plan(seed, today).points).flat_map(point => point.lines)
  in_letters = lines.flat_map(line => line.wordings)
  in_pairs = lines.filter_map(line => line.pair).flat_map(pair => [pair.with_comma, pair.without])
  in_guide = Role.all.filter_map(example_of).map(example => example.sentence)
  (in_letters + in_pairs + in_guide).filter(sentence => sentence.meaning is not none)
}

test "a meaning about all of them gets a pair of commas, and one about some gets none" {
  sentences = sentences_with_meanings(each(0..12))
  expect sentences.size >= 100
  for sentence in sentences {
    meaning = sentence.meaning else ""
    commas = sentence.text(:serial_comma).bytes.count(byte => byte == ',')
    expect (meaning, commas) == (meaning, if calls_for_commas(meaning) { 2 } else { 0 })
  }
}

test "a meaning is about its own sentence's subject" {
  for sentence in sentences_with_meanings(each(0..12)) {
    // Four letters are enough to match "child" with "children", and "class" with "classmates".
    stem = (sentence.phrases[0].words.last() else "").first_bytes(4)
    expect (sentence.meaning else "").contains(stem)
  }
}

test "in a longer sentence too, the meaning is about the subject and settles the inset's commas" {
  sentences = Topic.all[each(0..Topic.all.size)].plan(each(0..12), today).points
    .flat_map(point => point.longer_lines)
    .flat_map(line => line.wordings)
    .filter(sentence => sentence.meaning is not none)
  expect sentences.size >= 8
  for sentence in sentences {
    meaning = sentence.meaning else ""
    at = sentence.phrases.find_where(phrase => phrase.tag == :subject) else panic("no subject")
    expect meaning.contains((sentence.phrases[at].words.last() else "").first_bytes(4))
    inset = sentence.phrases[at + 1].text()
    expect sentence.text(:serial_comma)
      .contains(if calls_for_commas(meaning) { ", {inset}, " } else { " {inset} " })
  }
}
