// Dates, in the words that a letter uses.
import random { Rng }
import time { Date }
import ./patterns { Day }

const weekdays = ["Monday", "Tuesday", "Wednesday", "Thursday", "Friday", "Saturday", "Sunday"]

const months = [
  "January", "February", "March", "April", "May", "June", "July", "August", "September", "October",
  "November", "December",
]

pub fn spelled_out(date: Date) -> Day {
  Day {
    weekday: weekdays[date.day_number() - date.monday().day_number()],
    date: "{months[date.month - 1]} {date.day}",
    year: "{date.year}",
  }
}

// A day from Monday to Friday, this many weeks from today's week.
pub fn school_day(edit rng: Rng, today: Date, weeks: Int) -> Day {
  spelled_out(today.monday().plus_days(7 * weeks + rng.below(5)) else today)
}
