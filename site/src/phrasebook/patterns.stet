// The ways in which phrases are put together. Most patterns can say the same thing in two ways, one
// with a comma and one without, which is where the pairs come from.
import ../grammar/pair { Contrast, Pair }
import ../grammar/phrase { Clause, Phrase, clause, phrase }
import ../grammar/sentence { Meaning, Sentence }

// Something that a letter could say, and the ways to say it.
pub data Line { wordings: List<Sentence>, pair: Pair? = none }

fn both_ways(take pair: Pair) -> Line { Line { wordings: [pair.with_comma, pair.without], pair } }

fn one_way(take sentence: Sentence) -> Line { Line { wordings: [sentence] } }

// The opening is left out of the pair, where its comma would blur the contrast.
pub fn Line.opened_by(self, opening: Phrase) -> Line {
  Line { ..self, wordings: @wordings.map(sentence => sentence.opened_by(opening)) }
}

// The bus will leave at nine, and it will return at two.
// The bus will leave at nine and will return at two.
pub fn two_actions(first: Clause, second: Clause) -> Line {
  start = first.tagged(:main_clause)
  both_ways(
    Pair(
      :subjects,
      Sentence([start, second.tagged(:second_clause, link: "and")]),
      Sentence([start, phrase(:second_action, second.predicate, link: "and")]),
    )
  )
}

// If it rains, we will eat inside.
// We will eat inside if it rains.
pub fn condition(main: Clause, link: Str, dependent: Clause) -> Line {
  both_ways(
    Pair(
      :clause_order,
      Sentence([dependent.tagged(:opening_clause, link: link), main.tagged(:main_clause)]),
      Sentence([main.tagged(:main_clause), dependent.tagged(:closing_clause, link: link)]),
    )
  )
}

// As you may know, the bus leaves at nine.
// You may know that the bus leaves at nine.
pub fn report(source: Clause, news: Clause) -> Line {
  both_ways(
    Pair(
      :reports,
      Sentence([source.tagged(:opening_clause, link: "as"), news.tagged(:main_clause)]),
      Sentence([source.tagged(:main_clause), news.tagged(:that_clause, link: "that")]),
    )
  )
}

// If you label each bag, you will save us time.
// Labeling each bag will save us time.
pub fn favor(verb: Str, gerund: Str, object: Str, outcome: Str) -> Line {
  both_ways(
    Pair(
      :long_openings,
      Sentence([
        clause("you", "{verb} {object}").tagged(:opening_clause, link: "if"),
        clause("you", outcome).tagged(:main_clause),
      ]),
      Sentence([phrase(:long_subject, "{gerund} {object}"), phrase(:predicate, outcome)]),
    )
  )
}

// What the writer means when an inset only adds something, and when it says which one.
pub data Readings { extra: Meaning, essential: Meaning }

// The wording that needs commas comes with the extra reading, and the other with the essential one.
spec fn Line.is_read_as(self, readings: Readings) -> Bool {
  pair = @pair else return false
  @wordings == [pair.with_comma, pair.without]
    and pair.with_comma.meaning == readings.extra
    and pair.without.meaning == readings.essential
}

// The helpers, who are new, will meet at eight.
// The helpers who are new will meet at eight.
pub fn who(main: Clause, detail: Str, readings: Readings) -> Line {
  claim result.is_read_as(readings)

  extra = phrase(:extra_detail, detail, link: "who")
  by_meaning(:people, main, extra, phrase(:essential_detail, detail, link: "who"), readings)
}

// The form, which came home today, is due soon.
// The form that came home today is due soon.
pub fn which(main: Clause, detail: Str, readings: Readings) -> Line {
  claim result.is_read_as(readings)

  extra = phrase(:extra_detail, detail, link: "which")
  by_meaning(:things, main, extra, phrase(:essential_detail, detail, link: "that"), readings)
}

// Our coach, Mr. Osei, will lead the trip.
// Our coach Mr. Osei will lead the trip.
pub fn named(main: Clause, name: Str, readings: Readings) -> Line {
  claim result.is_read_as(readings)

  by_meaning(:names, main, phrase(:extra_name, name), phrase(:essential_name, name), readings)
}

fn by_meaning(
  contrast: Contrast,
  main: Clause,
  extra: Phrase,
  essential: Phrase,
  readings: Readings,
) -> Line {
  proved require extra.tag is :extra_detail | :extra_name
  proved require essential.tag is :essential_detail | :essential_name

  (subject, predicate) = (phrase(:subject, main.subject), phrase(:predicate, main.predicate))
  both_ways(
    Pair(
      contrast,
      Sentence([subject, extra, predicate], meaning: readings.extra),
      Sentence([subject, essential, predicate], meaning: readings.essential),
    )
  )
}

// Please pack hats, coats and boots.
// Please pack hats and boots.
pub fn list(lead: Clause, items: [Text; 3]) -> Line {
  (start, first) = (lead.tagged(:main_clause), phrase(:first_item, items[0]))
  both_ways(
    Pair(
      :lists,
      Sentence([
        start,
        first,
        phrase(:middle_item, items[1]),
        phrase(:last_item, items[2], link: "and"),
      ]),
      Sentence([start, first, phrase(:second_thing, items[2], link: "and")]),
    )
  )
}

// A date, in the words that a letter uses: "Friday", "May 14" and "2027".
pub data Day { weekday: Text, date: Text, year: Text }

// The trip is on Friday, May 14.
// The trip is on May 14.
pub fn on_weekday(lead: Clause, day: Day) -> Line {
  (start, date) = (lead.tagged(:main_clause), phrase(:date, day.date))
  both_ways(
    Pair(:dates, Sentence([start, phrase(:weekday, day.weekday), date]), Sentence([start, date]))
  )
}

// We have set aside May 14, 2027, for the trip.
// We have set aside May 14 for the trip.
pub fn in_year(lead: Clause, day: Day, rest: Str) -> Line {
  (start, date, end) = (lead.tagged(:main_clause), phrase(:date, day.date), phrase(:ending, rest))
  both_ways(
    Pair(
      :dates,
      Sentence([start, date, phrase(:year, day.year), end]),
      Sentence([start, date, end]),
    )
  )
}

// The trip is on Friday, May 14, 2027.
pub fn on_full_date(lead: Clause, day: Day) -> Line {
  one_way(Sentence([
    lead.tagged(:main_clause),
    phrase(:weekday, day.weekday),
    phrase(:date, day.date),
    phrase(:year, day.year),
  ]))
}

// We have set aside Friday, May 14, 2027, for the trip.
pub fn around_full_date(lead: Clause, day: Day, rest: Str) -> Line {
  on_full_date(lead, day).followed_by(phrase(:ending, rest))
}

// The bus will leave on time, so your child must be early.
pub fn joined(first: Clause, link: Str, second: Clause) -> Line {
  one_way(Sentence([first.tagged(:main_clause), second.tagged(:second_clause, link: link)]))
}

// However, toys must stay at home.
// Toys, however, must stay at home.
pub fn however(main: Clause) -> Line {
  Line {
    wordings: [
      Sentence([phrase(:opening_however, "however"), main.tagged(:main_clause)]),
      Sentence([
        phrase(:subject, main.subject),
        phrase(:interruption, "however"),
        phrase(:predicate, main.predicate),
      ]),
    ],
  }
}

// Thank you, Ms. Rivera, for calling.
pub fn thanks(addressee: Str, rest: Str) -> Line {
  one_way(Sentence([
    phrase(:main_clause, "thank you"),
    phrase(:addressee, addressee),
    phrase(:ending, rest),
  ]))
}

// These add a second kind of comma to a line. That would blur a pair, so what they give has none.

// If you ask, our coach, Mr. Osei, will lead the trip.
pub fn Line.after_clause(self, link: Str, opening: Clause) -> Line {
  Line { wordings: @opened_by(opening.tagged(:opening_clause, link: link)).wordings }
}

// Please pack hats, coats, and boots, but leave any toys at home.
pub fn Line.joined_to(self, link: Str, second: Clause) -> Line {
  @followed_by(second.tagged(:second_clause, link: link))
}

// Our coach, Mr. Osei, will lead the trip on Friday, May 14.
pub fn Line.ending_on(self, day: Day) -> Line {
  @followed_by(phrase(:weekday, day.weekday)).followed_by(phrase(:date, day.date))
}

// Our coach, Mr. Osei, will bring hats, coats, and boots.
pub fn Line.ending_with(self, items: [Text; 3]) -> Line {
  @followed_by(phrase(:first_item, items[0]))
    .followed_by(phrase(:middle_item, items[1]))
    .followed_by(phrase(:last_item, items[2], link: "and"))
}

fn Line.followed_by(self, ending: Phrase) -> Line {
  Line { wordings: @wordings.map(sentence => sentence.followed_by(ending)) }
}

// The comma is optional in each of the rest.

// After lunch, we will feed the goats.
pub fn scene(opening: Str, main: Clause) -> Line {
  one_way(Sentence([phrase(:opening_phrase, opening), main.tagged(:main_clause)]))
}

// Doors open at six, and talks begin at seven.
pub fn briefly(first: Clause, second: Clause) -> Line {
  one_way(Sentence([first.tagged(:main_clause), second.tagged(:short_clause, link: "and")]))
}

// Please come early, because parking is limited.
pub fn because(main: Clause, reason: Clause) -> Line {
  one_way(Sentence([main.tagged(:main_clause), reason.tagged(:reason, link: "because")]))
}

// Grandparents are welcome, too.
pub fn too(main: Clause) -> Line {
  one_way(Sentence([main.tagged(:main_clause), phrase(:too, "too")]))
}
