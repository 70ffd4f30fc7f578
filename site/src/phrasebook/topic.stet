import json { Json }
import random
import time { Date }
import ./absences { absence_plan }
import ./meetings { meeting_plan }
import ./plan { Plan }
import ./trips { trip_plan }

pub table Topic | label: Str {
  trip          | "A trip"
  absence       | "An absence"
  meeting       | "A meeting"
}

pub Topic is Json

// The same seed always gives the same people, places and dates.
pub fn Topic.plan(self, seed: Int, today: Date) -> Plan {
  var rng = random.new(seed)
  match self {
    :trip => trip_plan(edit rng, today)
    :absence => absence_plan(edit rng, today)
    :meeting => meeting_plan(edit rng, today)
  }
}
