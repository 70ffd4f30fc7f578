// A letter to one family about an absence.
import random { Rng }
import time { Date }
import ../grammar/phrase { clause }
import ./calendar { school_day }
import ./chance { pick }
import ./patterns {
  Day, Readings, around_full_date, because, briefly, condition, favor, however, in_year, joined,
  list, named, on_full_date, on_weekday, report, scene, thanks, too, two_actions, which, who,
}
import ./plan { Plan, Point }
import ./staff { Employee, Person, introduce, shuffled_staff }

data Family { parent: Text, child: Text, relation: Text, pronoun: Text }

const families: List<Family> = [
  Family { parent: "Ms. Rivera", child: "Maya", relation: "daughter", pronoun: "she" },
  Family { parent: "Mr. Chen", child: "Theo", relation: "son", pronoun: "he" },
  Family { parent: "Mrs. Adeyemi", child: "Grace", relation: "daughter", pronoun: "she" },
  Family { parent: "Dr. Haddad", child: "Omar", relation: "son", pronoun: "he" },
  Family { parent: "Mr. Kowalski", child: "Nina", relation: "daughter", pronoun: "she" },
]

pub fn absence_plan(edit rng: Rng, today: Date) -> Plan {
  family = pick(edit rng, families)
  staff = shuffled_staff(edit rng)
  day = school_day(edit rng, today, -1)
  Plan {
    heading: "A recent absence",
    greeting: "Dear {family.parent}",
    points: [
      record(family, day),
      request(),
      missed_work(family.child, staff[0], staff[1].employed_as("reading tutor")),
      illness(),
      next_time(family.child, staff[3].employed_as("attendance officer")),
      farewell(family, staff[2].employed_as("nurse")),
    ],
  }
}

fn record(family: Family, day: Day) -> Point {
  (child, absent) = (family.child, "was absent on")
  absent_that_day = "{absent} {day.date}"
  marked_absent = clause(child, "was marked absent on")
  records_list = clause("our records", "list")
  as_absence = "as a day of absence for {child}"
  records_show = clause("our records", "show")
  relation = "your {family.relation}"
  one_or_two = Readings {
    extra: "{family.parent} has only one {family.relation}.",
    essential: "{family.parent} has two {family.relation}s, and you mean this one.",
  }

  Point {
    lines: [
      on_weekday(marked_absent, day),
      in_year(records_list, day, as_absence),
      on_full_date(clause(child, absent), day),
      around_full_date(records_list, day, as_absence),
      report(records_show, clause(child, absent_that_day)),
      two_actions(
        clause(child, "was not in class on {day.date}"),
        clause(family.pronoun, "has been marked absent for the day"),
      ),
      named(clause(relation, absent_that_day), child, one_or_two),
    ],
    longer_lines: [
      named(clause(relation, absent), child, one_or_two).ending_on(day),
      in_year(records_list, day, as_absence).after_clause("as", clause("you", "may already know")),
      on_full_date(marked_absent, day).after_clause("as", records_show),
      around_full_date(records_list, day, as_absence)
        .joined_to("and", clause("we", "hope all is well at home")),
    ],
  }
}

fn request() -> Point {
  need_note = clause("we", "need a note with")
  stapled_form = which(
    clause("the absence form", "must be signed by a parent"),
    "is stapled to this letter",
    Readings {
      extra: "There is only one absence form. You mention the staple in passing.",
      essential: "The family has two absence forms, and only the stapled one needs signing.",
    },
  )
  Point {
    lines: [
      condition(
        clause("we", "will excuse the absence"),
        "as soon as",
        clause("we", "receive a signed note"),
      ),
      list(need_note, ["your child’s name", "the date", "the reason for the absence"]),
      favor(
        "send",
        "sending",
        "us a short note by the end of the week",
        "will help us correct our records",
      ),
      stapled_form,
      joined(
        clause("we", "have not received a note from home"),
        "so",
        clause("the absence", "is still listed as unexcused"),
      ),
      who(
        clause("our office clerks", "are waiting for a signed note"),
        "handle attendance",
        Readings {
          extra: "Every clerk handles attendance, and all of them are waiting.",
          essential: "Only some of the clerks handle attendance, and you mean those.",
        },
      ),
    ],
    longer_lines: [
      list(need_note, ["the date", "the reason", "your signature"])
        .after_clause("before", clause("we", "can excuse the absence")),
      stapled_form.joined_to("and", clause("it", "is due back by the end of the week")),
    ],
  }
}

fn missed_work(child: Str, teacher: Person, tutor: Employee) -> Point {
  help = "can help {child} catch up"
  work_includes = clause("the missed work", "includes")
  Point {
    lines: [
      two_actions(
        clause(teacher.name, "has put the missed work in a folder"),
        clause(teacher.pronoun, "will send it home this week"),
      ),
      list(work_includes, ["a spelling quiz", "a map", "a page of fractions"]),
      introduce(tutor, help),
      scene("next week", clause(child, "can make up the missed spelling quiz")),
      who(clause("our tutors", help), "stay after school", Readings {
        extra: "All of the tutors stay after school, and any of them can help.",
        essential: "Only some of the tutors stay after school, and they are the ones who can help.",
      }),
      which(
        clause("the spelling quiz", "can be made up next week"),
        "covers silent letters",
        Readings {
          extra: "There was only one spelling quiz. You mention its subject in passing.",
          essential: "There were two spelling quizzes, and only this one can be made up.",
        },
      ),
      who(
        clause("{child}’s classmates", "have offered to share their notes"),
        "finished the project",
        Readings {
          extra: "The whole class finished, and the whole class has offered.",
          essential: "Some of the class finished, and only they have offered.",
        },
      ),
    ],
    longer_lines: [
      introduce(tutor, "can help after school")
        .after_clause("if", clause(child, "has trouble catching up")),
      list(work_includes, ["a spelling quiz", "a map", "a book report"])
        .joined_to("but", clause(child, "can have another week to finish it")),
    ],
  }
}

fn illness() -> Point {
  stay_home = clause("a child with a fever", "should stay at home")
  symptoms: [Text; 3] = ["a fever", "a rash", "a bad cough"]
  Point {
    lines: [
      condition(
        clause("sick children", "should stay at home"),
        "until",
        clause("any fever", "has been gone for a full day"),
      ),
      report(clause("the handbook", "explains"), stay_home),
      list(clause("good reasons to stay home", "include"), symptoms),
      because(
        clause("", "please keep a sick child at home"),
        clause("germs", "spread quickly in a classroom"),
      ),
      favor(
        "keep",
        "keeping",
        "a feverish child at home for a full day",
        "will protect the whole class",
      ),
      joined(clause("a mild cold", "is no reason to miss school"), "but", stay_home),
    ],
    longer_lines: [
      list(clause("", "please watch for"), symptoms)
        .after_clause("when", clause("a child", "seems unusually tired")),
    ],
  }
}

fn next_time(child: Str, officer: Employee) -> Point {
  reporting = clause("you", "report an absence")
  details: [Text; 3] = ["a name", "a grade", "a reason"]
  Point {
    lines: [
      however(clause("every absence", "must be reported to the office")),
      two_actions(
        clause("the office", "opens at seven each morning"),
        clause("it", "takes absence reports by phone"),
      ),
      condition(
        clause("", "please call the office by nine"),
        "if",
        clause(child, "is going to be absent again"),
      ),
      which(
        clause("the phone line", "is the best way to report an absence"),
        "takes messages overnight",
        Readings {
          extra: "The school has only one phone line. It happens to take messages overnight.",
          essential: "The school has two phone lines, and you mean the overnight one.",
        },
      ),
      list(clause("we", "will ask for"), details)
        .opened_by(reporting.tagged(:opening_clause, link: "when")),
      briefly(clause("our phones", "open at seven"), clause("class", "starts at eight")),
      favor(
        "call",
        "calling",
        "the office on the morning of any absence",
        "will save us a good deal of worry",
      ),
      introduce(officer, "can be reached every morning"),
    ],
    longer_lines: [
      introduce(officer, "will ask for").ending_with(details).after_clause("when", reporting),
    ],
  }
}

fn farewell(family: Family, nurse: Employee) -> Point {
  child = family.child
  glad = "glad to have {child} back"
  we_are_glad = clause("we", "are {glad}")
  Point {
    lines: [
      thanks(family.parent, "for helping us keep our records straight"),
      two_actions(we_are_glad, clause("we", "look forward to a healthy year")),
      report(clause("you", "can imagine"), clause("the whole class", "is {glad}")),
      introduce(nurse, "will be happy to answer any questions"),
      too(clause("you", "are welcome to call with questions")),
    ],
    longer_lines: [
      introduce(nurse, "will be happy to talk with you")
        .after_clause("if", clause("you", "have any concerns about {child}’s health")),
      thanks(family.parent, "for your help").joined_to("and", we_are_glad),
    ],
  }
}
