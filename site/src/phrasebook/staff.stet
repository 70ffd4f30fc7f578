// The people who work at the school.
import random { Rng }
import ../grammar/phrase { clause }
import ./patterns { Line, Readings, named }

pub data Person { name: Text, pronoun: Text }

const staff: List<Person> = [
  Person { name: "Mr. Osei", pronoun: "he" },
  Person { name: "Ms. Lindqvist", pronoun: "she" },
  Person { name: "Mrs. Tanaka", pronoun: "she" },
  Person { name: "Mr. Delgado", pronoun: "he" },
  Person { name: "Ms. Abernathy", pronoun: "she" },
  Person { name: "Mr. Novak", pronoun: "he" },
]

// The staff in a random order, so that nobody is given two jobs in one letter.
pub fn shuffled_staff(edit rng: Rng) -> List<Person> { rng.sample(staff, staff.size) }

// One of the staff, in the job that a letter gives them.
pub data Employee { name: Text, job: Text }

pub fn Person.employed_as(self, job: Str) -> Employee { Employee { name: @name, job } }

// Our nurse, Mr. Osei, will be happy to help.
// Our nurse Mr. Osei will be happy to help.
pub fn introduce(employee: Employee, predicate: Str) -> Line {
  named(clause("our {employee.job}", predicate), employee.name, Readings {
    extra: "The school has only one {employee.job}.",
    essential: "The school has several {employee.job}s, and you mean this one.",
  })
}
