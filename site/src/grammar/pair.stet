// Two nearly identical sentences, of which only one needs a comma.
import json { Json }
import ./kind { Kind, kind_of }
import ./role { ListStyle }
import ./sentence { Sentence }

// What differs between the two sentences of a pair.
pub table Contrast | title: Str           | question: Str {
  subjects         | "Before “and”"       | "Does what follows “and” have a subject of its own?"
  clause_order     | "“If” and “when”"    | "Does the dependent clause come first or last?"
  reports          | "Before “that”"      | "Is it an opening clause, or does “that” tie the halves together?"
  long_openings    | "Long beginnings"    | "Is the beginning a clause of its own, or is it the subject?"
  people           | "Clauses with “who”" | "Does the clause pick some people out, or just describe them?"
  things           | "“Which” and “that”" | "Does the clause say which one, or just add a fact?"
  names            | "Names"              | "Would the reader know who is meant without the name?"
  lists            | "Lists"              | "Are there two items or three?"
  dates            | "Dates"              | "Is there more to the date than the month and day?"
}

pub Contrast is Json

// The kind of pair that has this kind of place, if any does.
pub fn contrast_at(kind: Kind) -> Contrast? {
  match kind.role {
    :joined_clauses | :shared_subject => :subjects
    :opening_clause | :closing_clause => :clause_order
    :before_that => :reports
    :long_subject => :long_openings
    :extra_detail | :essential_detail if kind.is_who => :people
    :extra_detail | :essential_detail => :things
    :extra_name | :essential_name => :names
    :before_list | :list_items | :last_item | :two_things => :lists
    :weekday | :year | :bare_date => :dates
    else => none
  }
}

pub type Pair {
  pub readonly contrast: Contrast,
  pub readonly with_comma: Sentence,
  pub readonly without: Sentence,
}
  claim every style: ListStyle {
    @with_comma.needs_comma(style) and not @without.needs_comma(style)
  }

pub fn Pair.new(contrast: Contrast, take with_comma: Sentence, take without: Sentence) -> Pair {
  proved require every style: ListStyle {
    with_comma.needs_comma(style) and not without.needs_comma(style)
  }

  Pair { contrast, with_comma, without }
}

pub fn Pair.has_any_of(self, kinds: [Kind]) -> Bool {
  [@with_comma, @without].any(
    sentence => sentence.decisions().any(decision => kinds.has(kind_of(sentence, decision)))
  )
}
