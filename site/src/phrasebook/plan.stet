// What the topics share: the plan of a letter, the staff and the calendar.
import random { Rng }
import time { Date }
import ../grammar/pair { Pair }
import ../grammar/sentence { Sentence }
import ./patterns { Day, Line, Readings }

// A letter has one sentence for each of its points, and any of a point's lines can make it.
pub data Plan {
  heading: Text,
  greeting: Text,
  points: List<List<Line>>,
  // More lines for each point, which only a letter to proofread uses.
  longer_lines: List<List<Line>>,
}

// For each point, the sentences that can make it in a letter to proofread.
pub fn Plan.sentences_to_proofread(self) -> List<List<Sentence>> {
  List.filled_by(
    @points.size,
    at => (@points[at] + @longer_lines[at]).flat_map(line => line.wordings),
  )
}

pub fn Plan.pairs(self) -> List<Pair> {
  @points.flat_map(lines => lines.filter_map(line => line.pair))
}

pub fn pick<T: Copy>(edit rng: Rng, choices: [T]) -> T {
  rng.choice(choices) else panic("the phrasebook has an empty list of choices")
}

pub data Person { name: Text, pronoun: Text }

const staff: List<Person> = [
  Person { name: "Mr. Osei", pronoun: "he" },
  Person { name: "Ms. Lindqvist", pronoun: "she" },
  Person { name: "Mrs. Tanaka", pronoun: "she" },
  Person { name: "Mr. Delgado", pronoun: "he" },
  Person { name: "Ms. Abernathy", pronoun: "she" },
  Person { name: "Mr. Novak", pronoun: "he" },
]

// The staff in a random order, so that nobody is given two jobs in one letter.
pub fn shuffled_staff(edit rng: Rng) -> List<Person> { rng.sample(staff, staff.size) }

// The two things that "our nurse Mr. Osei" could mean.
pub fn one_or_several(job: Str) -> Readings {
  Readings {
    extra: "The school has only one {job}.",
    essential: "The school has several {job}s, and you mean this one.",
  }
}

const weekdays = ["Monday", "Tuesday", "Wednesday", "Thursday", "Friday", "Saturday", "Sunday"]

const months = [
  "January", "February", "March", "April", "May", "June", "July", "August", "September", "October",
  "November", "December",
]

pub fn spelled_out(date: Date) -> Day {
  Day {
    weekday: weekdays[date.day_number() - date.monday().day_number()],
    date: "{months[date.month - 1]} {date.day}",
    year: "{date.year}",
  }
}

// A day from Monday to Friday, this many weeks from today's week.
pub fn school_day(edit rng: Rng, today: Date, weeks: Int) -> Day {
  spelled_out(today.monday().plus_days(7 * weeks + rng.below(5)) else today)
}
