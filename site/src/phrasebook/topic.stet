import json { Json }
import random
import time { Date }
import ./absences { absence_letter }
import ./draft { Draft }
import ./meetings { meeting_letter }
import ./trips { trip_letter }

pub table Topic | label: Str {
  trip          | "A trip"
  absence       | "An absence"
  meeting       | "A meeting"
}

pub Topic is Json

// The same seed always gives the same people, places and dates.
pub fn Topic.draft(self, seed: Int, today: Date) -> Draft {
  var rng = random.new(seed)
  match self {
    :trip => trip_letter(edit rng, today)
    :absence => absence_letter(edit rng, today)
    :meeting => meeting_letter(edit rng, today)
  }
}
