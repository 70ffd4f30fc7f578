import json { Json }
import random
import time { Date }
import ./draft { Draft }
import ./trips { trip_letter }

pub type Topic = trip
pub Topic is Json

// The same seed always gives the same people, places and dates.
pub fn Topic.draft(self, seed: Int, today: Date) -> Draft {
  var rng = random.new(seed)
  match self {
    :trip => trip_letter(edit rng, today)
  }
}
