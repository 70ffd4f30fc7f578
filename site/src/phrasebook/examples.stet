// A short example of each role, for the office's guide.
import ../grammar/phrase { clause }
import ../grammar/role { Role }
import ../grammar/sentence { Decision, Sentence }
import ./patterns {
  Day, Line, Readings, because, briefly, condition, favor, however, in_year, list, named,
  on_weekday, report, scene, thanks, too, two_actions, who,
}

pub data Example { sentence: Sentence, decision: Decision }

// Returns none for the routine roles, which need no example.
pub fn example_of(role: Role) -> Example? {
  if role.is_routine() { return none }
  for sentence in lines().flat_map(line => line.wordings) {
    if sentence.decisions().first_where(decision => decision.role == role) is some(decision) {
      return Example { sentence, decision }
    }
  }

  none
}

fn lines() -> List<Line> {
  day = Day { weekday: "Friday", date: "May 14", year: "2027" }
  [
    two_actions(clause("the bus", "will leave at nine"), clause("it", "will be back by two")),
    condition(clause("we", "will eat inside"), "if", clause("it", "rains")),
    report(clause("you", "may know"), clause("the bus", "is full")),
    favor("label", "labeling", "every coat in the class", "will save us time"),
    however(clause("toys", "must stay at home")),
    list(clause("", "please pack"), ["hats", "coats", "boots"]),
    who(clause("the helpers", "will meet at eight"), "are new", Readings {
      extra: "All of the helpers are new.",
      essential: "Only some of the helpers are new.",
    }),
    named(clause("your son", "was absent"), "Theo", Readings {
      extra: "The family has one son.",
      essential: "The family has two sons.",
    }),
    thanks("Ms. Rivera", "for calling"),
    in_year(clause("", "please save"), day, "for the fair"),
    on_weekday(clause("the fair", "is on"), day),
    scene("after lunch", clause("we", "will feed the goats")),
    briefly(clause("doors", "open at six"), clause("talks", "begin at seven")),
    because(clause("", "please come early"), clause("parking", "is limited")),
    too(clause("grandparents", "are welcome")),
  ]
}

expect Role.all.all(role => role.is_routine() == (example_of(role) is none))
