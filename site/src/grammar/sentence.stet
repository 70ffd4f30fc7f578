// A sentence is a row of tagged phrases. It knows its gaps, and the decisions that they add up to.
import json { Json }
import ./phrase { Phrase, role_between }
import ./role { ListStyle, Role }

// The space before a word. A gap whose `word` is 0 lies between two phrases.
pub data Gap { phrase: Int, word: Int }
pub Gap is Json

spec fn Gap.comes_before(self, other: Gap) -> Bool {
  @phrase < other.phrase or (@phrase == other.phrase and @word < other.word)
}

// One thing for the writer to decide. A pair of commas is one decision, with a `closing` gap.
pub data Decision { role: Role, gap: Gap, closing: Gap? = none }

pub fn Decision.covers(self, gap: Gap) -> Bool { @gap == gap or @closing == gap }

pub spec fn Decision.is_apart_from(self, other: Decision) -> Bool {
  every gap: Gap { not (@covers(gap) and other.covers(gap)) }
}

pub type Meaning = Text where it.size >= 1

pub type Sentence { pub readonly phrases: List<Phrase>, pub readonly meaning: Meaning? = none }
  claim is_well_formed(@phrases)
  // Whenever the punctuation depends on the intended meaning, the sentence has that meaning.
  claim every phrase in @phrases { @meaning is not none or not phrase.tag.depends_on_meaning() }

pub Sentence is Json

// Each inset follows a phrase that isn't one, so no gap belongs to two pairs.
fn is_well_formed(phrases: [Phrase]) -> Bool {
  if phrases.is_empty() or phrases[0].tag.is_inset() { return false }
  every at in 1..phrases.size {
    not (phrases[at - 1].tag.is_inset() and phrases[at].tag.is_inset())
  }
}

pub fn Sentence.new(take phrases: List<Phrase>, take meaning: Meaning? = none) -> Sentence {
  proved require is_well_formed(phrases)
  proved require every phrase in phrases {
    meaning is not none or not phrase.tag.depends_on_meaning()
  }

  claim result.phrases == phrases and result.meaning == meaning

  Sentence { phrases, meaning }
}

pub fn Sentence.has_gap(self, gap: Gap) -> Bool {
  0 <= gap.phrase < @phrases.size
    and 0 <= gap.word < @phrases[gap.phrase].words.size
    and (gap.phrase > 0 or gap.word > 0)
}

// Every gap, in reading order.
pub fn Sentence.gaps(self) -> List<Gap> {
  claim every gap: Gap { result.has(gap) == @has_gap(gap) }
  claim every later in 0..result.size {
    every earlier in 0..later { result[earlier].comes_before(result[later]) }
  }

  var gaps = List<Gap>()
  for at, phrase in @phrases {
    for word in 0..phrase.words.size {
      invariant every gap: Gap {
        gaps.has(gap)
          == (@has_gap(gap) and (gap.phrase < at or (gap.phrase == at and gap.word < word)))
      }

      if at > 0 or word > 0 { gaps.push(Gap { phrase: at, word }) }
    }
  }

  gaps
}

pub fn Sentence.role_at(self, gap: Gap) -> Role {
  require @has_gap(gap)
  claim if result.depends_on_meaning() { @meaning is not none }

  phrase = @phrases[gap.phrase]
  if gap.word > 0 { return phrase.role_before(gap.word) }
  role_between(@phrases[gap.phrase - 1].tag, phrase.tag)
}

// Both gaps of a pair give the same decision. An inset that ends the sentence has only one gap.
pub fn Sentence.decision_at(self, gap: Gap) -> Decision {
  require @has_gap(gap)
  claim result.covers(gap) and result.role == @role_at(gap)

  role = @role_at(gap)
  if gap.word > 0 { return Decision { role, gap } }

  if @phrases[gap.phrase - 1].tag.is_inset() {
    return Decision { role, gap: Gap { phrase: gap.phrase - 1, word: 0 }, closing: gap }
  }

  if @phrases[gap.phrase].tag.is_inset() and gap.phrase + 1 < @phrases.size {
    return Decision { role, gap, closing: Gap { phrase: gap.phrase + 1, word: 0 } }
  }

  Decision { role, gap }
}

pub proof fn paired_commas_are_one_decision(sentence: Sentence, inset: Int) {
  require 0 <= inset < sentence.phrases.size - 1 and sentence.phrases[inset].tag.is_inset()
  claim sentence.decision_at(Gap { phrase: inset, word: 0 }).closing
    == Gap { phrase: inset + 1, word: 0 }
  claim sentence.decision_at(Gap { phrase: inset, word: 0 })
    == sentence.decision_at(Gap { phrase: inset + 1, word: 0 })
}

pub proof fn a_full_date_is_two_decisions(sentence: Sentence, at: Int, style: ListStyle) {
  spec phrases = sentence.phrases

  require 0 <= at < phrases.size - 2
  require phrases[at].tag == :weekday and phrases[at + 1].tag == :date
  require phrases[at + 2].tag == :year

  spec (after_weekday, before_year) =
    (Gap { phrase: at + 1, word: 0 }, Gap { phrase: at + 2, word: 0 })
  claim sentence.decision_at(after_weekday) == Decision { role: :weekday, gap: after_weekday }
  claim sentence.decision_at(before_year) == Decision {
    role: :year,
    gap: before_year,
    closing: if at + 3 < phrases.size { Gap { phrase: at + 3, word: 0 } } else { none },
  }

  claim Role.weekday.need(style) == :required and Role.year.need(style) == :required

  // No comma goes between the month and the day, or between the date and the clause that it's in.
  claim every gap in sentence.gaps() {
    if (gap.phrase == at + 1 and gap.word > 0)
        or (gap == Gap { phrase: at, word: 0 }
          and phrases[at - 1].tag is :main_clause | :predicate) {
      sentence.role_at(gap).need(style) == :forbidden
    }
  }
}

// Every decision, in reading order.
pub fn Sentence.decisions(self) -> List<Decision> {
  claim every gap in @gaps() { result.has(@decision_at(gap)) }
  claim every decision in result {
    @has_gap(decision.gap) and decision == @decision_at(decision.gap)
  }

  // No gap is judged twice, so a pair is listed once.
  claim every later in 0..result.size {
    every earlier in 0..later { result[earlier].is_apart_from(result[later]) }
  }

  @gaps().filter(gap => @decision_at(gap).gap == gap).map(gap => @decision_at(gap))
}

// The same sentence, after a phrase or a clause that sets the scene.
pub fn Sentence.opened_by(self, opening: Phrase) -> Sentence {
  require opening.tag is :opening_phrase | :opening_clause
  claim result.meaning == @meaning

  Sentence([opening] + @phrases, meaning: @meaning)
}

// The same sentence, carried on by one more phrase.
pub fn Sentence.followed_by(self, ending: Phrase) -> Sentence {
  require not ending.tag.is_inset()
  claim result.meaning == @meaning

  Sentence(@phrases + [ending], meaning: @meaning)
}

pub fn Sentence.is_built_like(self, other: Sentence) -> Bool {
  @phrases.map(phrase => phrase.tag) == other.phrases.map(phrase => phrase.tag)
}

// A word as it's printed, and the gap after it. The last word has a period in place of a gap.
pub data Word { text: Text, gap: Gap? }

pub fn Sentence.words(self) -> List<Word> {
  // Every gap is printed once, in order, and just before the word that it's marked by.
  claim result.size == @gaps().size + 1 and result[result.size - 1].gap is none
  claim every at, gap in @gaps() { result[at].gap == gap }
  claim result[0].text == capitalized(@phrases[0].words[0]) + period_if(result.size == 1)
  claim every at, gap in @gaps() {
    result[at + 1].text == @phrases[gap.phrase].words[gap.word] + period_if(at + 2 == result.size)
  }

  var words = List<Word>(), text = capitalized(@phrases[0].words[0])
  for gap in @gaps() {
    words.push(Word { text, gap })
    text = @word_after(gap)
  }

  words.push(Word { text: "{text}.", gap: none })
  words
}

spec fn period_if(is_last: Bool) -> Str {
  if is_last { "." } else { "" }
}

pub fn Sentence.word_after(self, gap: Gap) -> Str {
  require @has_gap(gap)

  @phrases[gap.phrase].words[gap.word]
}

// The sentence with a comma in each of these gaps.
pub fn Sentence.written_with(self, commas: [Gap]) -> Text {
  // A comma is printed in just those gaps, before the space and the word that the gap is marked by.
  claim result.bytes
    == capitalized(@phrases[0].words[0]).bytes
      + @gaps().flat_map(gap => @printed_from(gap, commas))
      + ".".bytes

  var text = capitalized(@phrases[0].words[0])
  for gap in @gaps() {
    text.add(if commas.has(gap) { ", " } else { " " })
    text.add(@word_after(gap))
  }

  text + "."
}

spec fn Sentence.printed_from(self, gap: Gap, commas: [Gap]) -> [u8] {
  if not @has_gap(gap) { return [] }
  (if commas.has(gap) { ", " } else { " " }).bytes + @phrases[gap.phrase].words[gap.word].bytes
}

pub fn Sentence.required_commas(self, style: ListStyle) -> List<Gap> {
  claim every gap: Gap {
    result.has(gap) == (@has_gap(gap) and @role_at(gap).need(style) == :required)
  }

  @gaps().filter(gap => @role_at(gap).need(style) == :required)
}

pub fn Sentence.needs_comma(self, style: ListStyle) -> Bool {
  any at in 1..@phrases.size {
    role_between(@phrases[at - 1].tag, @phrases[at].tag).need(style) == :required
  }
}

pub proof fn needs_comma_at_some_gap(sentence: Sentence, style: ListStyle) {
  claim sentence.needs_comma(style)
    == any gap in sentence.gaps() { sentence.role_at(gap).need(style) == :required }

  prove every at in 1..sentence.phrases.size { sentence.gaps().has(Gap { phrase: at, word: 0 }) }
}

// All the commas of a list are of one kind, so the office's style makes no difference. All those
// of a date are of one kind too.
pub fn Sentence.needs_two_kinds(self) -> Bool {
  roles = @required_commas(:no_serial_comma).map(gap => @role_at(gap))
  Set.of(roles.map(role => if role == :year { Role.weekday } else { role })).size >= 2
}

// The sentence with just the commas that it needs.
pub fn Sentence.text(self, style: ListStyle) -> Text { @written_with(@required_commas(style)) }

pub fn capitalized(text: Str) -> Text {
  first = text.first_bytes(1)
  "{first.upper_ascii()}{text.strip_prefix(first) else ""}"
}
