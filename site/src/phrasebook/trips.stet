// A letter about a field trip.
import random { Rng }
import time { Date }
import ../grammar/phrase { clause, phrase }
import ./calendar { school_day }
import ./chance { pick }
import ./patterns {
  Day, Readings, around_full_date, because, briefly, condition, favor, however, in_year, joined,
  list, on_full_date, on_weekday, report, scene, thanks, too, two_actions, which, who,
}
import ./plan { Plan, Point }
import ./staff { Employee, introduce, shuffled_staff }

data Outing { place: Text, unit: Text, morning: Text, afternoon: Text, sights: [Text; 3] }

const outings: List<Outing> = [
  Outing {
    place: "the Harbor Aquarium",
    unit: "ocean life",
    morning: "watch the penguins at feeding time",
    afternoon: "explore the tide pools",
    sights: ["sharks", "sea otters", "jellyfish"],
  },
  Outing {
    place: "Willow Creek Farm",
    unit: "plants",
    morning: "meet the animals in the barn",
    afternoon: "sow seeds in the greenhouse",
    sights: ["goats", "beehives", "apple trees"],
  },
  Outing {
    place: "the Natural History Museum",
    unit: "fossils",
    morning: "tour the dinosaur hall with a guide",
    afternoon: "dig for bones in the sandpit",
    sights: ["mammoths", "meteorites", "giant crystals"],
  },
  Outing {
    place: "Pine Ridge Nature Center",
    unit: "habitats",
    morning: "follow the pond trail with a ranger",
    afternoon: "build shelters in the woods",
    sights: ["owls", "turtles", "beaver dams"],
  },
]

pub fn trip_plan(edit rng: Rng, today: Date) -> Plan {
  outing = pick(edit rng, outings)
  pupils = "our {pick(edit rng, ["second", "third", "fourth", "fifth"])} graders"
  staff = shuffled_staff(edit rng)
  day = school_day(edit rng, today, 3)
  time = pick(edit rng, ["8:30", "8:45", "9:15"])
  clothing = pick(edit rng, ["a raincoat", "a sweater", "a hat"])
  Plan {
    heading: "Field trip to {outing.place}",
    greeting: "Dear Families",
    points: [
      announcement(outing, pupils, staff[0].employed_as("science teacher"), day),
      program(outing, staff[1].employed_as("art teacher")),
      travel(time),
      packing(clothing),
      conditions(),
      farewell(staff[2].employed_as("assistant principal")),
    ],
  }
}

fn announcement(outing: Outing, pupils: Str, leader: Employee, day: Day) -> Point {
  visit = clause(pupils, "will visit {outing.place} on")
  dated_visit = "{visit.predicate} {day.date}"
  leads = "will lead a trip to {outing.place} on"
  set_aside = clause("we", "have set aside")
  purpose = "for a trip to {outing.place}"
  heard = clause("you", "may have heard")
  studying = clause(pupils, "have been studying {outing.unit}")
  Point {
    lines: [
      on_weekday(visit, day),
      in_year(set_aside, day, purpose),
      on_full_date(visit, day),
      around_full_date(set_aside, day, purpose),
      report(heard, clause(pupils, dated_visit)),
      two_actions(studying, clause("they", dated_visit)),
      introduce(leader, "{leads} {day.date}"),
    ],
    longer_lines: [
      introduce(leader, leads).ending_on(day),
      in_year(set_aside, day, purpose).after_clause("since", studying),
      on_full_date(visit, day).after_clause("as", heard),
      around_full_date(set_aside, day, purpose)
        .joined_to("and", clause(pupils, "are already counting the days")),
    ],
  }
}

fn program(outing: Outing, artist: Employee) -> Point {
  morning = clause("the children", "will {outing.morning}")
  afternoon = clause("the children", "will {outing.afternoon}")
  helps_sketch = "will help the children sketch"
  sights = list(clause("the children", "can expect to see"), outing.sights)
  Point {
    lines: [
      two_actions(morning, clause("they", afternoon.predicate)),
      sights,
      condition(morning, "as soon as", clause("everyone", "has checked in")),
      scene("after lunch", afternoon),
      who(afternoon, "have signed up for the workshop", Readings {
        extra: "Every child has signed up, so all of them will take part.",
        essential: "Only some of the children have signed up, and only they will take part.",
      }),
      introduce(artist, "{helps_sketch} their discoveries"),
      report(clause("the schedule", "shows"), afternoon),
    ],
    longer_lines: [
      sights.joined_to("so", clause("they", "may want to bring a camera")),
      introduce(artist, helps_sketch).ending_with(outing.sights),
    ],
  }
}

fn travel(time: Str) -> Point {
  bus_with_lift = which(
    clause("the bus", "will leave at {time}"),
    "has a wheelchair lift",
    Readings {
      extra: "There is only one bus. You mention the lift in passing.",
      essential: "There are two buses, and you mean the one with the lift.",
    },
  )
  drivers = who(
    clause("our drivers", "will take the scenic route"),
    "know the area well",
    Readings {
      extra: "All of the drivers know the area, and all of them will go that way.",
      essential: "Some of the drivers know the area, and only they will go that way.",
    },
  )
  be_on_time = clause("your child", "must be at school on time")
  Point {
    lines: [
      two_actions(
        clause("the bus", "will leave the school at {time}"),
        clause("it", "will return before the final bell"),
      ),
      bus_with_lift,
      joined(clause("the bus", "will leave at exactly {time}"), "so", be_on_time),
      briefly(clause("we", "leave at {time}"), clause("we", "return at 2:30")),
      favor(
        "arrive",
        "arriving",
        "ten minutes before the first bell",
        "will help us leave on time",
      ),
      condition(
        clause("the bus", "will leave"),
        "when",
        clause("the teachers", "have taken attendance"),
      ),
      drivers,
    ],
    longer_lines: [
      bus_with_lift.joined_to("so", be_on_time),
      drivers.after_clause("if", clause("the weather", "is good")),
    ],
  }
}

fn packing(clothing: Str) -> Point {
  kit: [Text; 3] = ["a lunch", "a water bottle", clothing]
  needs = list(clause("your child", "will need"), kit)
  Point {
    lines: [
      list(clause("", "please pack"), kit).opened_by(phrase(:opening_phrase, "for the trip")),
      needs.opened_by(clause("we", "will be out all day").tagged(:opening_clause, link: "since")),
      favor(
        "pack",
        "packing",
        "a simple lunch in a paper bag",
        "will give your child less to carry",
      ),
      two_actions(
        clause("students", "should wear comfortable walking shoes"),
        clause("they", "may bring a small backpack"),
      ),
      because(clause("", "please send a bottle of water"), clause("we", "will be walking all day")),
      which(
        clause("the packed lunch", "will be handed out at noon"),
        "comes from our own kitchen",
        Readings {
          extra: "There is only one packed lunch, and it happens to be made at school.",
          essential: "There are two kinds of packed lunch, and you mean the school’s.",
        },
      ),
    ],
    longer_lines: [needs.joined_to("but", clause("there", "is no need to send money"))],
  }
}

fn conditions() -> Point {
  on_yellow_paper = "came home on yellow paper"
  only_one_slip = "There is only one permission slip. Its color is just a reminder."
  Point {
    lines: [
      however(clause("electronic games", "must stay at home")),
      which(clause("the permission slip", "is due next week"), on_yellow_paper, Readings {
        extra: only_one_slip,
        essential: "Families have two permission slips, and only the yellow one is due.",
      }),
      report(
        clause("the handbook", "explains"),
        clause("every child", "needs a signed permission slip"),
      ),
      condition(
        clause("we", "cannot save your child a seat"),
        "until",
        clause("we", "have a signed permission slip"),
      ),
      joined(
        clause("the trip", "is free for every student"),
        "but",
        clause("we", "do need a signed permission slip"),
      ),
      favor(
        "sign",
        "signing",
        "the permission slip by the end of next week",
        "will secure your child’s seat",
      ),
    ],
    longer_lines: [
      which(clause("the permission slip", "must be signed"), on_yellow_paper, Readings {
        extra: only_one_slip,
        essential: "Families have two permission slips, and you mean the yellow one.",
      }).after_clause("before", clause("your child", "can board the bus")),
      list(clause("the permission slip", "needs"), ["a signature", "a date", "a phone number"])
        .joined_to("but", clause("it", "takes only a minute to fill out")),
    ],
  }
}

fn farewell(contact: Employee) -> Point {
  would_chaperone = clause("you", "would like to be a chaperone")
  thank_you = thanks("families", "for making these trips possible")
  look_forward = clause("we", "look forward to a wonderful day")
  Point {
    lines: [
      who(
        clause("the chaperones", "should meet in the library"),
        "are joining us for the first time",
        Readings {
          extra: "All of the chaperones are new, and all of them should come to the library.",
          essential: "Some of the chaperones are new, and only they should come to the library.",
        },
      ),
      condition(clause("", "please call the office"), "if", would_chaperone),
      too(clause("grandparents", "are welcome to come along")),
      thank_you,
      two_actions(clause("we", "are grateful for your support"), look_forward),
      introduce(contact, "can answer any questions"),
    ],
    longer_lines: [
      introduce(contact, "would be glad to hear from you").after_clause("if", would_chaperone),
      thank_you.joined_to("and", look_forward),
    ],
  }
}
