// The people who work at the school.
import random { Rng }
import ./patterns { Readings }

pub data Person { name: Text, pronoun: Text }

const staff: List<Person> = [
  Person { name: "Mr. Osei", pronoun: "he" },
  Person { name: "Ms. Lindqvist", pronoun: "she" },
  Person { name: "Mrs. Tanaka", pronoun: "she" },
  Person { name: "Mr. Delgado", pronoun: "he" },
  Person { name: "Ms. Abernathy", pronoun: "she" },
  Person { name: "Mr. Novak", pronoun: "he" },
]

// The staff in a random order, so that nobody is given two jobs in one letter.
pub fn shuffled_staff(edit rng: Rng) -> List<Person> { rng.sample(staff, staff.size) }

// The two things that "our nurse Mr. Osei" could mean.
pub fn one_or_several(job: Str) -> Readings {
  Readings {
    extra: "The school has only one {job}.",
    essential: "The school has several {job}s, and you mean this one.",
  }
}
