// The grammatical roles that a gap between two words can have, and what each one asks for.
import json { Json }

// Whether the office writes "hats, coats, and boots" or "hats, coats and boots".
pub table ListStyle | label: Str {
  serial_comma      | "With the serial comma"
  no_serial_comma   | "Without the serial comma"
}

pub ListStyle is Json

// For lists in the page's own words, which follow the office's style too.
pub fn ListStyle.listing(self, first: Str, second: Str, third: Str) -> Text {
  comma = if Role.last_item.need(self) == :required { "," } else { "" }
  "{first}, {second}{comma} and {third}"
}

pub type Need = required | optional | forbidden

pub table Role     | label: Str {
  joined_clauses   | "Two full clauses"
  opening_clause   | "After an opening clause"
  opening_however  | "After an opening “however”"
  list_items       | "Between items in a list"
  extra_detail     | "An extra detail"
  extra_name       | "An extra name"
  interruption     | "An interruption"
  addressee        | "The person addressed"
  weekday          | "After the weekday"
  year             | "The year in a full date"
  last_item        | "The last item in a list"
  opening_phrase   | "After a short opening phrase"
  short_clauses    | "Two very short clauses"
  added_reason     | "Before an added reason"
  closing_too      | "Before a closing “too”"
  shared_subject   | "One subject with two actions"
  two_things       | "Just two things"
  closing_clause   | "Before a closing clause"
  before_that      | "Before “that”"
  long_subject     | "After a long subject"
  before_list      | "Before the first item"
  bare_date        | "Beside a month and day"
  essential_detail | "A detail that says which"
  essential_name   | "A name that says which"
  subject_and_verb | "Between subject and verb"
  after_link       | "After a linking word"
  inside_phrase    | "Inside a phrase"
}

pub Role is Json

pub fn Role.need(self, style: ListStyle) -> Need {
  match self {
    :joined_clauses | :opening_clause | :opening_however | :list_items => :required
    :extra_detail | :extra_name | :interruption | :addressee | :weekday | :year => :required
    :last_item => if style == :serial_comma { :required } else { :forbidden }
    :opening_phrase | :short_clauses | :added_reason | :closing_too => :optional
    :shared_subject | :two_things | :closing_clause | :before_that | :long_subject => :forbidden
    :before_list | :bare_date | :essential_detail | :essential_name => :forbidden
    :subject_and_verb | :after_link | :inside_phrase => :forbidden
  }
}

// The office's style settles the last comma of a list, and nothing else.
claim Role.last_item.need(:serial_comma) == :required
claim Role.last_item.need(:no_serial_comma) == :forbidden

claim every role: Role {
  role == :last_item or role.need(:serial_comma) == role.need(:no_serial_comma)
}

// Just these four commas are the writer's choice.
claim every role: Role {
  every style: ListStyle {
    (role.need(style) == :optional)
      == (role is :opening_phrase | :short_clauses | :added_reason | :closing_too)
  }
}

// The same words are right with or without these commas, and only the meaning tells which.
pub fn Role.depends_on_meaning(self) -> Bool {
  self is :extra_detail | :essential_detail | :extra_name | :essential_name
}

// Most gaps are like this. Leaving one empty earns nothing, or every score would be near perfect.
pub fn Role.is_routine(self) -> Bool { self is :subject_and_verb | :after_link | :inside_phrase }
