// A letter about an evening meeting.
import random { Rng }
import time { Date }
import ../grammar/phrase { clause, phrase }
import ./calendar { school_day }
import ./chance { pick }
import ./patterns {
  Day, Readings, around_full_date, because, briefly, condition, favor, however, in_year, joined,
  list, on_full_date, on_weekday, report, scene, thanks, too, two_actions, which, who,
}
import ./plan { Plan, Point }
import ./staff { Employee, introduce, shuffled_staff }

data Meeting { name: Text, agenda: [Text; 3] }

const meetings: List<Meeting> = [
  Meeting { name: "Curriculum Night", agenda: ["homework", "class projects", "report cards"] },
  Meeting { name: "Family Reading Night", agenda: ["phonics", "library books", "bedtime stories"] },
  Meeting { name: "the Playground Forum", agenda: ["new swings", "shade trees", "recess rules"] },
  Meeting { name: "Family Math Night", agenda: ["fractions", "times tables", "number games"] },
]

pub fn meeting_plan(edit rng: Rng, today: Date) -> Plan {
  meeting = pick(edit rng, meetings)
  staff = shuffled_staff(edit rng)
  day = school_day(edit rng, today, 3)
  room = pick(edit rng, ["the library", "the cafeteria", "the main hall"])
  Plan {
    heading: "An invitation to {meeting.name}",
    greeting: "Dear Families",
    points: [
      invitation(meeting.name, staff[0].employed_as("counselor"), day),
      arrival(room),
      agenda(
        meeting.agenda,
        staff[2].employed_as("music teacher"),
        staff[3].employed_as("assistant principal"),
      ),
      child_care(staff[1].employed_as("librarian")),
      reply(),
      farewell(),
    ],
  }
}

fn invitation(meeting: Str, host: Employee, day: Day) -> Point {
  held = clause(meeting, "will be held on")
  held_that_day = clause(meeting, "{held.predicate} {day.date}")
  hosts = "will host {meeting} on"
  reserve = clause("", "please reserve the evening of")
  purpose = "for {meeting}"
  newsletter = clause("you", "may have read in the newsletter")
  Point {
    lines: [
      on_weekday(held, day),
      in_year(reserve, day, purpose),
      on_full_date(held, day),
      around_full_date(reserve, day, purpose),
      report(newsletter, held_that_day),
      two_actions(held_that_day, clause("it", "is open to every family")),
      introduce(host, "{hosts} {day.date}"),
    ],
    longer_lines: [
      introduce(host, hosts).ending_on(day),
      in_year(clause("we", "have reserved the evening of"), day, purpose)
        .joined_to("and", clause("every family", "is warmly invited")),
      on_full_date(held, day).after_clause("as", newsletter),
      around_full_date(clause("we", "have set aside"), day, purpose)
        .joined_to("and", clause("we", "hope your family can join us")),
    ],
  }
}

fn arrival(room: Str) -> Point {
  side_door = which(
    clause("the side door", "will be unlocked at six"),
    "faces the parking lot",
    Readings {
      extra: "The school has only one side door. You mention where it is in passing.",
      essential: "The school has two side doors, and only this one will be unlocked.",
    },
  )
  guides = who(
    clause("our student guides", "will show you the way to {room}"),
    "will be wearing green badges",
    Readings {
      extra: "All of the guides have green badges, and any of them can help.",
      essential: "Only some of the guides have green badges, and they are the ones to ask.",
    },
  )
  arriving = clause("you", "arrive at the school")
  Point {
    lines: [
      two_actions(
        clause("the meeting", "will begin in {room} at 6:30"),
        clause("it", "will be over by eight"),
      ),
      briefly(clause("doors", "open at six"), clause("talks", "begin at 6:30")),
      side_door,
      because(clause("", "please come a little before six"), clause("parking", "is limited")),
      favor(
        "park",
        "parking",
        "in the large lot behind the gym",
        "will leave the street clear for our neighbors",
      ),
      condition(clause("", "please sign in outside {room}"), "when", arriving),
      guides,
    ],
    longer_lines: [
      guides.after_clause("when", arriving),
      side_door.joined_to("and", clause("the meeting", "will begin at 6:30")),
    ],
  }
}

fn agenda(topics: [Text; 3], musician: Employee, speaker: Employee) -> Point {
  talk = list(clause("we", "will talk about"), topics)
  tour = clause("you", "can visit the classrooms")
  Point {
    lines: [
      talk.opened_by(phrase(:opening_phrase, "this year")),
      talk.opened_by(clause("everyone", "has found a seat").tagged(:opening_clause, link: "once")),
      who(clause("the speakers", "will introduce themselves"), "are new to the school", Readings {
        extra: "All of the speakers are new, and all of them will say who they are.",
        essential: "Some of the speakers are new, and only they will say who they are.",
      }),
      condition(tour, "after", clause("the principal", "has spoken")),
      scene("after the talks", tour),
      which(
        clause("the slide show", "will start the evening"),
        "was made by the fifth grade",
        Readings {
          extra: "There is only one slide show. You’re giving credit in passing.",
          essential: "There are two slide shows, and this one comes first.",
        },
      ),
      introduce(musician, "will open the evening with a song"),
    ],
    longer_lines: [
      introduce(speaker, "will talk about").ending_with(topics),
      list(clause("the teachers", "will talk about"), topics)
        .joined_to("but", clause("there", "will be plenty of time for questions")),
    ],
  }
}

fn child_care(librarian: Employee) -> Point {
  stories = introduce(librarian, "will read to any younger children")
  giving_notice = clause("you", "let us know a week ahead")
  Point {
    lines: [
      stories,
      condition(clause("we", "can provide child care"), "if", giving_notice),
      who(
        clause("our volunteers", "will look after younger children"),
        "have first aid training",
        Readings {
          extra: "Every volunteer has the training, and all of them will help.",
          essential: "Only some volunteers have the training, and only they will help.",
        },
      ),
      two_actions(
        clause("younger children", "can play in the art room"),
        clause("they", "will be supervised at all times"),
      ),
      too(clause("younger children", "are welcome")),
    ],
    longer_lines: [
      stories.after_clause("if", giving_notice),
      list(clause("younger children", "can enjoy"), ["puzzles", "crafts", "board games"])
        .after_clause("while", clause("the adults", "are talking")),
    ],
  }
}

fn reply() -> Point {
  slip_asks = clause("the reply slip", "asks for")
  details: [Text; 3] = ["your name", "your phone number", "the size of your group"]
  on_blue_paper = "is printed on blue paper"
  only_one_slip = "There is only one reply slip. Its color is just a reminder."
  Point {
    lines: [
      however(clause("places", "must be reserved in advance")),
      which(clause("the reply slip", "should be returned next week"), on_blue_paper, Readings {
        extra: only_one_slip,
        essential: "Families have two reply slips, and only the blue one should come back.",
      }),
      favor(
        "return",
        "returning",
        "the reply slip by the end of next week",
        "will help us set out enough chairs",
      ),
      list(slip_asks, details),
      report(
        clause("the reply slip", "explains"),
        clause("interpreters", "are available on request"),
      ),
    ],
    longer_lines: [
      which(slip_asks, on_blue_paper, Readings {
        extra: only_one_slip,
        essential: "Families have two reply slips, and you mean the blue one.",
      }).ending_with(details),
    ],
  }
}

fn farewell() -> Point {
  thank_you = thanks("families", "for making time for us")
  see_you = clause("we", "hope to see you there")
  cannot_attend = clause("you", "are unable to attend")
  Point {
    lines: [
      thank_you,
      joined(clause("evenings", "are a busy time for everyone"), "but", see_you),
      condition(clause("we", "will send the notes home"), "if", cannot_attend),
      two_actions(clause("we", "value your ideas about the school"), see_you),
      report(clause("you", "know"), clause("your ideas", "make a real difference to our plans")),
      favor(
        "share",
        "sharing",
        "your questions with us before the meeting",
        "will help us plan a useful evening",
      ),
    ],
    longer_lines: [
      thank_you.joined_to("and", see_you),
      list(clause("we", "will send home"), ["the slides", "the handouts", "our notes"])
        .after_clause("if", cannot_attend),
    ],
  }
}
