import ../samples { day, readings }

fn texts(line: Line) -> List<Text> { line.wordings.map(sentence => sentence.text(:serial_comma)) }

test "clauses are joined with a comma or without" {
  expect texts(two_actions(clause("the bus", "leaves at nine"), clause("it", "returns at two")))
    == [
      "The bus leaves at nine, and it returns at two.",
      "The bus leaves at nine and returns at two.",
    ]
  expect texts(condition(clause("we", "will eat inside"), "if", clause("it", "rains")))
    == ["If it rains, we will eat inside.", "We will eat inside if it rains."]
  expect texts(report(clause("you", "may know"), clause("the bus", "is full")))
    == ["As you may know, the bus is full.", "You may know that the bus is full."]
  expect texts(favor("label", "labeling", "each bag", "will save us time"))
    == ["If you label each bag, you will save us time.", "Labeling each bag will save us time."]
}

test "an inset has commas under one meaning, and none under the other" {
  line = named(clause("our coach", "will lead"), "Mr. Osei", readings)
  expect texts(line) == ["Our coach, Mr. Osei, will lead.", "Our coach Mr. Osei will lead."]
  expect line.wordings.map(sentence => sentence.meaning else "")
    == ["There is one.", "There are several."]
  expect texts(who(clause("the helpers", "meet here"), "are new", readings))
    == ["The helpers, who are new, meet here.", "The helpers who are new meet here."]
  expect texts(which(clause("the form", "is due"), "came home", readings))
    == ["The form, which came home, is due.", "The form that came home is due."]
}

test "lists and dates have commas only when they have enough parts" {
  expect texts(list(clause("", "pack"), ["hats", "coats", "boots"]))
    == ["Pack hats, coats, and boots.", "Pack hats and boots."]
  expect texts(on_weekday(clause("it", "is on"), day))
    == ["It is on Friday, May 14.", "It is on May 14."]
  expect texts(in_year(clause("", "keep"), day, "free"))
    == ["Keep May 14, 2027, free.", "Keep May 14 free."]
}

test "a full date has a comma after its year only if the sentence goes on, and is one kind of comma" {
  lines = [
    on_full_date(clause("it", "is on"), day),
    around_full_date(clause("", "keep"), day, "free"),
  ]
  expect lines.flat_map(texts)
    == ["It is on Friday, May 14, 2027.", "Keep Friday, May 14, 2027, free."]
  for line in lines {
    expect line.pair is none and not line.wordings[0].needs_two_kinds()
    expect line.after_clause("as", clause("you", "know")).wordings[0].needs_two_kinds()
  }
}

test "some things are said only with commas" {
  expect texts(however(clause("toys", "stay home")))
    == ["However, toys stay home.", "Toys, however, stay home."]
  expect texts(thanks("Ms. Rivera", "for calling")) == ["Thank you, Ms. Rivera, for calling."]
  expect texts(joined(clause("we", "leave early"), "so", clause("you", "must hurry")))
    == ["We leave early, so you must hurry."]
}

test "these patterns each have one optional comma, and need none" {
  (first, second) = (clause("we", "leave"), clause("you", "wave"))
  for line in [
    scene("at nine", first),
    briefly(first, second),
    because(first, second),
    too(first),
  ] {
    sentence = line.wordings[0]
    expect not sentence.needs_comma(:serial_comma)
    expect sentence.gaps().count(gap => sentence.role_at(gap).need(:serial_comma) == :optional) == 1
  }
}

test "an opening is added to the wordings, and not to the pair" {
  line = list(clause("", "pack"), ["hats", "coats", "boots"])
    .opened_by(clause("it", "rains").tagged(:opening_clause, link: "if"))
  expect texts(line)
    == ["If it rains, pack hats, coats, and boots.", "If it rains, pack hats and boots."]
  expect line.pair.map(pair => pair.without.text(:serial_comma)) == "Pack hats and boots."
}

test "a line can be given a second kind of comma" {
  coach = named(clause("our coach", "will bring"), "Ana", readings)
  kit = list(clause("", "pack"), ["hats", "coats", "boots"])
  longer = [
    coach.ending_with(["hats", "coats", "boots"]),
    named(clause("our coach", "comes on"), "Ana", readings).ending_on(day),
    kit.after_clause("if", clause("it", "rains")),
    kit.joined_to("but", clause("we", "have gloves")),
  ]
  expect longer.flat_map(texts) == [
    "Our coach, Ana, will bring hats, coats, and boots.",
    "Our coach Ana will bring hats, coats, and boots.",
    "Our coach, Ana, comes on Friday, May 14.",
    "Our coach Ana comes on Friday, May 14.",
    "If it rains, pack hats, coats, and boots.",
    "If it rains, pack hats and boots.",
    "Pack hats, coats, and boots, but we have gloves.",
    "Pack hats and boots, but we have gloves.",
  ]
  for line in longer {
    expect line.wordings.map(sentence => sentence.needs_two_kinds()) == [true, false]
    expect line.pair is none
  }

  // An optional comma isn't needed.
  expect not kit.opened_by(phrase(:opening_phrase, "today")).wordings[0].needs_two_kinds()
}
