// Says why a gap does or doesn't take a comma, in the sentence's own words.
import ./marking { Ruling }
import ./phrase { Phrase }
import ./revision { Finding }
import ./role { ListStyle }
import ./sentence { Decision, Sentence, capitalized }

pub fn headline(ruling: Ruling) -> Str {
  is_pair = ruling.decision.closing is not none
  match ruling.verdict {
    :your_choice => "Your choice"
    :right if ruling.answer == :no_comma => "Right: no comma"
    :right => if is_pair { "Right: a pair of commas" } else { "Right: a comma" }
    :missing => if is_pair { "This needs a pair of commas" } else { "This needs a comma" }
    :needless => if is_pair { "This takes no commas" } else { "This takes no comma" }
    :half_pair if ruling.answer == :opening_only => "You opened the pair but didn’t close it"
    :half_pair => "You closed the pair but didn’t open it"
  }
}

// Half a pair may be the draft's doing, so these words don't say that it was hers.
pub fn finding_headline(finding: Finding) -> Str {
  is_pair = finding.ruling.decision.closing is not none
  match (finding.in_draft.verdict, finding.ruling.verdict) {
    (:missing, :right) => if is_pair { "You put the pair in" } else { "You put the comma in" }
    (:half_pair, :right) => "You completed the pair"
    (:needless, :right) => if is_pair { "You took the pair out" } else { "You took the comma out" }
    (_, :half_pair) if finding.ruling.answer == :opening_only =>
      "This pair is opened but not closed"
    (_, :half_pair) => "This pair is closed but not opened"
    else => headline(finding.ruling)
  }
}

pub fn reason(sentence: Sentence, decision: Decision, style: ListStyle) -> Text {
  require sentence.has_gap(decision.gap)

  gap = decision.gap
  phrase = sentence.phrases[gap.phrase]
  if gap.word > 0 { return reason_inside(phrase, gap.word) }

  (left, right) = (quoted(sentence.phrases[gap.phrase - 1].text()), quoted(phrase.text()))
  (link, subject) = (phrase.link(), phrase.subject())
  match decision.role {
    :joined_clauses => "What follows “{link}” has its own subject (“{subject}”) and could be a sentence by itself. A comma goes before the word that joins two full clauses."
    :shared_subject => "What follows “{link}” has no subject of its own. One subject is doing two things, and a comma would cut it off from the second."
    :short_clauses => "Both halves could be sentences, but they are so short that nobody will lose their way without a comma."
    :opening_clause => "{left} only sets the stage. The comma shows where the main clause begins."
    :opening_phrase => "{left} is a short opener. A comma adds a slight pause, and the sentence is just as correct without it."
    :opening_however => "{left} comments on the whole sentence, so a comma sets it apart."
    :closing_clause => "{right} comes after the main clause and limits it, so it follows straight on. It would take a comma if it came first."
    :added_reason => "A comma before “{link}” makes the reason sound like an afterthought. Without one, it sounds like the point."
    :before_that =>
      "{quoted(link)} ties the second half to the verb before it. A comma would loosen the knot."
    :long_subject => "{left} is all one subject. You might take a breath after it, but no comma comes between a subject and its verb."
    :closing_too => "A comma before “too” adds a little emphasis, and either way is correct."
    :before_list => "The sentence runs straight into “{phrase.text()}.” Commas go between items and never before the first."
    :list_items => "{left} and “{phrase.text()}” are separate items in a list of three, so a comma keeps them apart."
    :two_things => "There are only two items, so “{link}” is all that they need between them."
    :last_item => reason_for_last_item(style)
    :weekday =>
      "{left} and “{phrase.text()}” are two names for the same day, so a comma keeps them apart."
    :bare_date if phrase.tag == :date => "With no weekday before it, the date follows straight on."
    :bare_date => "With no year after the date, the sentence carries straight on."
    :year if decision.closing is none => "A comma goes between the day and the year. The year ends the sentence, so the period closes it."
    :year => "After a month and a day, the year is set off on both sides."
    :extra_detail => "{right} only adds information. The sentence would mean the same without it, so it’s set off on both sides."
    :essential_detail => "{right} tells the reader which you mean. The sentence can’t do without it, so it isn’t set off."
    :extra_name =>
      "{left} can be only one person, so the name is extra. It’s set off on both sides."
    :essential_name =>
      "{left} could be more than one person. The name tells the reader which, so it isn’t set off."
    :interruption => "{right} interrupts the sentence, so it’s set off on both sides."
    :addressee => "{right} names the reader you’re speaking to, so it’s set off on both sides."
    :subject_and_verb | :after_link | :inside_phrase =>
      "{left} runs straight on into “{phrase.text()}.”"
  }
}

fn reason_for_last_item(style: ListStyle) -> Str {
  match style {
    :serial_comma => "Your office puts a comma before the “and” that ends a list of three or more."
    :no_serial_comma => "Your office puts no comma before the “and” that ends a list."
  }
}

fn reason_inside(phrase: Phrase, word: Int) -> Text {
  (before, after) = (phrase.words[word - 1], phrase.words[word])
  match phrase.role_before(word) {
    :after_link =>
      "{quoted(phrase.link())} leads straight into the words after it, so no comma follows it."
    :subject_and_verb => "{quoted(phrase.subject())} is the subject, and no comma comes between a subject and its verb."
    else => "{quoted("{before} {after}")} is all part of the {phrase.tag.label}, so there’s nothing to separate."
  }
}

// Quotes words at the start of a sentence.
fn quoted(text: Str) -> Text { "“{capitalized(text)}”" }
