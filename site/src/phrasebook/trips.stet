// A letter about a field trip.
import random { Rng }
import time { Date }
import ../grammar/phrase { clause, phrase }
import ./calendar { school_day }
import ./chance { pick }
import ./patterns {
  Day, Readings, around_full_date, because, briefly, condition, favor, however, in_year, joined,
  list, on_full_date, on_weekday, report, scene, thanks, too, two_actions, which, who,
}
import ./plan { Plan, Point }
import ./staff { Employee, introduce, shuffled_staff }

data Outing { place: Text, unit: Text, morning: Text, afternoon: Text, sights: [Text; 3] }

const outings: List<Outing> = [
  Outing {
    place: "the Harbor Aquarium",
    unit: "ocean life",
    morning: "watch the penguins at feeding time",
    afternoon: "explore the tide pools",
    sights: ["sharks", "sea otters", "jellyfish"],
  },
  Outing {
    place: "Willow Creek Farm",
    unit: "plants",
    morning: "meet the animals in the barn",
    afternoon: "sow seeds in the greenhouse",
    sights: ["goats", "beehives", "apple trees"],
  },
  Outing {
    place: "the Natural History Museum",
    unit: "fossils",
    morning: "tour the dinosaur hall with a guide",
    afternoon: "dig for bones in the sandpit",
    sights: ["mammoths", "meteorites", "giant crystals"],
  },
  Outing {
    place: "Pine Ridge Nature Center",
    unit: "habitats",
    morning: "follow the pond trail with a ranger",
    afternoon: "build shelters in the woods",
    sights: ["owls", "turtles", "beaver dams"],
  },
]

pub fn trip_plan(edit rng: Rng, today: Date) -> Plan {
  outing = pick(edit rng, outings)
  pupils = "our {pick(edit rng, ["second", "third", "fourth", "fifth"])} graders"
  staff = shuffled_staff(edit rng)
  day = school_day(edit rng, today, 3)
  time = pick(edit rng, ["8:30", "8:45", "9:15"])
  clothing = pick(edit rng, ["a raincoat", "a sweater", "a hat"])
  Plan {
    heading: "Field trip to {outing.place}",
    greeting: "Dear Families",
    points: [
      announcement(outing, pupils, staff[0].employed_as("science teacher"), day),
      program(outing, staff[1].employed_as("art teacher")),
      travel(time),
      packing(clothing),
      conditions(),
      farewell(staff[2].employed_as("assistant principal")),
    ],
  }
}

fn announcement(outing: Outing, pupils: Str, leader: Employee, day: Day) -> Point {
  visit = "will visit {outing.place} on {day.date}"
  Point {
    lines: [
      on_weekday(clause(pupils, "will visit {outing.place} on"), day),
      in_year(clause("we", "have set aside"), day, "for a trip to {outing.place}"),
      on_full_date(clause(pupils, "will visit {outing.place} on"), day),
      around_full_date(clause("we", "have set aside"), day, "for a trip to {outing.place}"),
      report(clause("you", "may have heard"), clause(pupils, visit)),
      two_actions(clause(pupils, "have been studying {outing.unit}"), clause("they", visit)),
      introduce(leader, "will lead a trip to {outing.place} on {day.date}"),
    ],
    longer_lines: [
      introduce(leader, "will lead a trip to {outing.place} on").ending_on(day),
      in_year(clause("we", "have set aside"), day, "for a trip to {outing.place}")
        .after_clause("since", clause(pupils, "have been studying {outing.unit}")),
      on_full_date(clause(pupils, "will visit {outing.place} on"), day)
        .after_clause("as", clause("you", "may have heard")),
      around_full_date(clause("we", "have set aside"), day, "for a trip to {outing.place}")
        .joined_to("and", clause(pupils, "are already counting the days")),
    ],
  }
}

fn program(outing: Outing, artist: Employee) -> Point {
  morning = clause("the children", "will {outing.morning}")
  afternoon = clause("the children", "will {outing.afternoon}")
  Point {
    lines: [
      two_actions(morning, clause("they", afternoon.predicate)),
      list(clause("the children", "can expect to see"), outing.sights),
      condition(morning, "as soon as", clause("everyone", "has checked in")),
      scene("after lunch", afternoon),
      who(afternoon, "have signed up for the workshop", Readings {
        extra: "Every child has signed up, so all of them will take part.",
        essential: "Only some of the children have signed up, and only they will take part.",
      }),
      introduce(artist, "will help the children sketch their discoveries"),
      report(clause("the schedule", "shows"), afternoon),
    ],
    longer_lines: [
      list(clause("the children", "can expect to see"), outing.sights)
        .joined_to("so", clause("they", "may want to bring a camera")),
      introduce(artist, "will help the children sketch").ending_with(outing.sights),
    ],
  }
}

fn travel(time: Str) -> Point {
  Point {
    lines: [
      two_actions(
        clause("the bus", "will leave the school at {time}"),
        clause("it", "will return before the final bell"),
      ),
      which(clause("the bus", "will leave at {time}"), "has a wheelchair lift", Readings {
        extra: "There is only one bus. You mention the lift in passing.",
        essential: "There are two buses, and you mean the one with the lift.",
      }),
      joined(
        clause("the bus", "will leave at exactly {time}"),
        "so",
        clause("your child", "must be at school on time"),
      ),
      briefly(clause("we", "leave at {time}"), clause("we", "return at 2:30")),
      favor(
        "arrive",
        "arriving",
        "ten minutes before the first bell",
        "will help us leave on time",
      ),
      condition(
        clause("the bus", "will leave"),
        "when",
        clause("the teachers", "have taken attendance"),
      ),
      who(clause("our drivers", "will take the scenic route"), "know the area well", Readings {
        extra: "All of the drivers know the area, and all of them will go that way.",
        essential: "Some of the drivers know the area, and only they will go that way.",
      }),
    ],
    longer_lines: [
      which(clause("the bus", "will leave at {time}"), "has a wheelchair lift", Readings {
        extra: "There is only one bus. You mention the lift in passing.",
        essential: "There are two buses, and you mean the one with the lift.",
      }).joined_to("so", clause("your child", "must be at school on time")),
      who(clause("our drivers", "will take the scenic route"), "know the area well", Readings {
        extra: "All of the drivers know the area, and all of them will go that way.",
        essential: "Some of the drivers know the area, and only they will go that way.",
      }).after_clause("if", clause("the weather", "is good")),
    ],
  }
}

fn packing(clothing: Str) -> Point {
  kit: [Text; 3] = ["a lunch", "a water bottle", clothing]
  Point {
    lines: [
      list(clause("", "please pack"), kit).opened_by(phrase(:opening_phrase, "for the trip")),
      list(clause("your child", "will need"), kit)
        .opened_by(clause("we", "will be out all day").tagged(:opening_clause, link: "since")),
      favor(
        "pack",
        "packing",
        "a simple lunch in a paper bag",
        "will give your child less to carry",
      ),
      two_actions(
        clause("students", "should wear comfortable walking shoes"),
        clause("they", "may bring a small backpack"),
      ),
      because(clause("", "please send a bottle of water"), clause("we", "will be walking all day")),
      which(
        clause("the packed lunch", "will be handed out at noon"),
        "comes from our own kitchen",
        Readings {
          extra: "There is only one packed lunch, and it happens to be made at school.",
          essential: "There are two kinds of packed lunch, and you mean the school’s.",
        },
      ),
    ],
    longer_lines: [
      list(clause("your child", "will need"), ["a lunch", "a water bottle", clothing])
        .joined_to("but", clause("there", "is no need to send money")),
    ],
  }
}

fn conditions() -> Point {
  Point {
    lines: [
      however(clause("electronic games", "must stay at home")),
      which(
        clause("the permission slip", "is due next week"),
        "came home on yellow paper",
        Readings {
          extra: "There is only one permission slip. Its color is just a reminder.",
          essential: "Families have two permission slips, and only the yellow one is due.",
        },
      ),
      report(
        clause("the handbook", "explains"),
        clause("every child", "needs a signed permission slip"),
      ),
      condition(
        clause("we", "cannot save your child a seat"),
        "until",
        clause("we", "have a signed permission slip"),
      ),
      joined(
        clause("the trip", "is free for every student"),
        "but",
        clause("we", "do need a signed permission slip"),
      ),
      favor(
        "sign",
        "signing",
        "the permission slip by the end of next week",
        "will secure your child’s seat",
      ),
    ],
    longer_lines: [
      which(clause("the permission slip", "must be signed"), "came home on yellow paper", Readings {
        extra: "There is only one permission slip. Its color is just a reminder.",
        essential: "Families have two permission slips, and you mean the yellow one.",
      }).after_clause("before", clause("your child", "can board the bus")),
      list(clause("the permission slip", "needs"), ["a signature", "a date", "a phone number"])
        .joined_to("but", clause("it", "takes only a minute to fill out")),
    ],
  }
}

fn farewell(contact: Employee) -> Point {
  Point {
    lines: [
      who(
        clause("the chaperones", "should meet in the library"),
        "are joining us for the first time",
        Readings {
          extra: "All of the chaperones are new, and all of them should come to the library.",
          essential: "Some of the chaperones are new, and only they should come to the library.",
        },
      ),
      condition(
        clause("", "please call the office"),
        "if",
        clause("you", "would like to be a chaperone"),
      ),
      too(clause("grandparents", "are welcome to come along")),
      thanks("families", "for making these trips possible"),
      two_actions(
        clause("we", "are grateful for your support"),
        clause("we", "look forward to a wonderful day"),
      ),
      introduce(contact, "can answer any questions"),
    ],
    longer_lines: [
      introduce(contact, "would be glad to hear from you")
        .after_clause("if", clause("you", "would like to be a chaperone")),
      thanks("families", "for making these trips possible")
        .joined_to("and", clause("we", "look forward to a wonderful day")),
    ],
  }
}
