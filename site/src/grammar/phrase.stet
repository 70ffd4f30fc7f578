// Tagged phrases. The role of every gap follows from the tags on either side of it.
import json { Json }
import ./role { ListStyle, Role }

pub table Tag      | label: Str {
  main_clause      | "main clause"
  subject          | "subject"
  long_subject     | "subject"
  predicate        | "predicate"
  ending           | "rest of the clause"
  opening_clause   | "opening clause"
  opening_phrase   | "opening phrase"
  opening_however  | "transition"
  second_clause    | "second clause"
  short_clause     | "short clause"
  second_action    | "second action"
  closing_clause   | "closing clause"
  reason           | "reason"
  that_clause      | "“that” clause"
  too              | "afterthought"
  first_item       | "first item"
  middle_item      | "next item"
  last_item        | "last item"
  second_thing     | "second item"
  weekday          | "weekday"
  date             | "date"
  year             | "year"
  extra_detail     | "extra detail"
  essential_detail | "essential detail"
  extra_name       | "extra name"
  essential_name   | "essential name"
  interruption     | "interruption"
  addressee        | "person addressed"
}

pub Tag is Json

// An inset is a phrase that's set into a clause. The gaps on both sides of it have this role, and
// are decided together.
pub table inset_role(tag: Tag) -> Role? {
  :extra_detail     => :extra_detail
  :essential_detail => :essential_detail
  :extra_name       => :extra_name
  :essential_name   => :essential_name
  :interruption     => :interruption
  :addressee        => :addressee
  :year             => :year
  _                 => none
}

// Half of an optional pair could be neither right nor wrong, so no pair is optional.
claim every tag: Tag {
  every style: ListStyle {
    if inset_role(tag) is some(role) { role.need(style) != :optional }
  }
}

pub fn Tag.is_inset(self) -> Bool { inset_role(self) is not none }

pub fn Tag.depends_on_meaning(self) -> Bool {
  // Sentence's claim about meanings rests on this, so it's held to the tags by name.
  claim result == (self is :extra_detail | :essential_detail | :extra_name | :essential_name)

  inset_role(self) is some(role) and role.depends_on_meaning()
}

pub fn role_between(left: Tag, right: Tag) -> Role {
  inset_role(left) else inset_role(right) else joint_role(left, right)
}

// The gap before one of these phrases has the same role, whatever the clause before it ends with.
claim every left: Tag {
  if not left.is_inset() and left is not :opening_clause | :opening_phrase | :opening_however {
    role_between(left, :second_clause) == :joined_clauses
      and role_between(left, :short_clause) == :short_clauses
      and role_between(left, :closing_clause) == :closing_clause
      and role_between(left, :that_clause) == :before_that
      and role_between(left, :reason) == :added_reason
      and role_between(left, :too) == :closing_too
  }
}

// A month and day settle the gap after them only where their own clause carries on.
claim every right: Tag {
  role_between(:date, right)
    == if right is :ending | :predicate { :bare_date } else { role_between(:main_clause, right) }
}

table joint_role(left: Tag, right: Tag) -> Role {
  :opening_clause  | _               => :opening_clause
  :opening_phrase  | _               => :opening_phrase
  :opening_however | _               => :opening_however
  :long_subject    | :predicate      => :long_subject
  :weekday         | :date           => :weekday
  :date            | :predicate      => :bare_date
  :date            | :ending         => :bare_date
  _                | :date           => :bare_date
  _                | :second_clause  => :joined_clauses
  _                | :short_clause   => :short_clauses
  _                | :second_action  => :shared_subject
  _                | :closing_clause => :closing_clause
  _                | :reason         => :added_reason
  _                | :that_clause    => :before_that
  _                | :too            => :closing_too
  _                | :first_item     => :before_list
  _                | :middle_item    => :list_items
  _                | :last_item      => :last_item
  _                | :second_thing   => :two_things
  _                | _               => :inside_phrase
}

// A request such as "please call us" has an empty subject.
pub data Clause { subject: Text, predicate: Text }

pub fn clause(subject: Str, predicate: Str) -> Clause { Clause { subject, predicate } }

// The words begin with a link of `link_size` words, such as "and" or "as soon as", and then a
// subject of `subject_size` words. Either may be missing.
pub data Phrase { tag: Tag, words: List<Text>, link_size: Size = 0, subject_size: Size = 0 }
  where words.size >= 1 and link_size + subject_size <= words.size

pub Phrase is Json

pub fn phrase(tag: Tag, text: Str, link: Str = "") -> Phrase {
  claim result.tag == tag

  clause("", text).tagged(tag, link: link)
}

pub fn Clause.tagged(self, tag: Tag, link: Str = "") -> Phrase {
  claim result.tag == tag

  (link_words, subject_words) = (words_of(link), words_of(@subject))
  words = link_words + subject_words + words_of(@predicate)
  if words.is_empty() { panic("the phrasebook has a phrase with no words") }
  Phrase { tag, words, link_size: link_words.size, subject_size: subject_words.size }
}

fn words_of(text: Str) -> List<Text> {
  var words = List<Text>()
  for word in text.split(' ') {
    if not word.is_empty() { words.push(word) }
  }

  words
}

pub fn Phrase.text(self) -> Text { @words.join(" ") }

pub fn Phrase.link(self) -> Text { @words[..@link_size].join(" ") }

pub fn Phrase.subject(self) -> Text { @words[@link_size..@link_size + @subject_size].join(" ") }

// The role of the gap before one of the phrase's later words.
pub fn Phrase.role_before(self, word: Int) -> Role {
  claim result.is_routine()

  if word == @link_size { return :after_link }
  if word == @link_size + @subject_size { :subject_and_verb } else { :inside_phrase }
}
