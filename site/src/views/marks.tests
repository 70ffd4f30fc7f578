// A habit's marks, as the writer earns them and reads them on its card.
import json
import test_tabs { BrowserTab, css }
import ../driver {
  answer_pair_well, from_phrasebook, move_on, open_afresh, show_habits, storage_key, store_desk,
  stored_desk, write,
}
import ../grammar/kind { Kind }
import ../grammar/phrase { clause }
import ../grammar/role { Role }
import ../grammar/sentence { Sentence }
import ../phrasebook/patterns {
  however, in_year, list, named, on_weekday, thanks, two_actions, which, who,
}
import ../samples { day, readings }

with test_tabs

fn year() -> Sentence { in_year(clause("", "keep"), day, "free").wordings[0] }

fn weekday() -> Sentence { on_weekday(clause("", "come on"), day).wordings[0] }

fn who_detail() -> Sentence {
  who(clause("our coach", "is here"), "drives", readings).wordings[0]
}

fn which_detail() -> Sentence {
  which(clause("our bus", "is here"), "is red", readings).wordings[0]
}

fn name() -> Sentence {
  named(clause("our coach", "is here"), "Ana", readings).wordings[0]
}

fn interrupted() -> Sentence { however(clause("toys", "must stay at home")).wordings[1] }

fn addressed() -> Sentence { thanks("parents", "for your help").wordings[0] }

// Sets her this sentence next, with her notebook as it is, and checks it as `text` has it.
fn answer(tab: BrowserTab, sentence: Sentence, text: Str) {
  store_desk(tab, sentence, notebook: stored_desk(tab).notebook)
  tab.reload()
  write(tab, "gap", text)
  tab.click("Check")
  show_habits(tab)
}

fn leave_bare(tab: BrowserTab, sentences: [Sentence]) {
  for sentence in sentences { answer(tab, sentence, sentence.written_with([])) }
}

fn get_right(tab: BrowserTab, sentences: [Sentence]) {
  for sentence in sentences { answer(tab, sentence, sentence.text(:serial_comma)) }
}

fn expect_card(tab: BrowserTab, caption: Str, marks: Int, kinds: [Text]) {
  expect tab.texts(css(".marks li")) == kinds
  expect tab.texts(css(".habit .eyebrow")) == [caption]
  expect tab.count(css(".meter .filled")) == marks
}

test "a habit that she earned at years is broken by years, and not by weekdays" {
  tab = open_afresh()
  leave_bare(tab, [year(), year(), year()])
  expect tab.texts(css(".habit h3")) == ["I write dates without commas."]
  expect_card(tab, "Your private rule", 3, ["The year in a full date: 3 marks"])
  get_right(tab, [weekday(), weekday(), weekday()])
  expect_card(tab, "Your private rule", 3, ["The year in a full date: 3 marks"])
  get_right(tab, [year(), year(), year()])
  expect_card(tab, "A rule you’ve given up", 0, [])
}

test "the card of a hunch or a habit names the kinds where it has marks" {
  tab = open_afresh()
  leave_bare(tab, [name(), who_detail()])
  expect_card(tab, "Only a hunch so far", 2, [
    "An extra name: 1 mark",
    "An extra detail, with “who”: 1 mark",
  ])
  leave_bare(tab, [who_detail(), which_detail()])
  kinds: List<Text> = [
    "An extra name: 1 mark",
    "An extra detail, with “who”: 1 mark",
    "An extra detail, with “which”: 1 mark",
  ]
  expect_card(tab, "Your private rule", 3, kinds)
  get_right(tab, [name()])
  expect_card(tab, "Your private rule", 2, kinds[1..])
}

test "a bare weekday and an open year in one date each give their own rule a mark" {
  text = "We have set aside Friday January 29, 2027 for a trip to Willow Creek Farm."
  sentence = from_phrasebook(text).sentence
  tab = open_afresh()
  for marks in ["1 mark", "2 marks", "3 marks"] {
    answer(tab, sentence, text)
    expect tab.texts(css(".habit h3, .marks li")) == [
      "I open a pair of commas and leave it open.",
      "The year in a full date: {marks}",
      "I write dates without commas.",
      "After the weekday: {marks}",
    ]
  }

  expect tab.texts(css(".habit .eyebrow")) == ["Your private rule", "Your private rule"]
}

test "a wrong answer doesn't turn a hunch back into a rule that she's given up" {
  tab = open_afresh()
  leave_bare(tab, [year(), year(), year()])
  get_right(tab, [year(), year(), year()])
  leave_bare(tab, [year()])
  expect_card(tab, "Only a hunch so far", 1, ["The year in a full date: 1 mark"])
  answer(tab, year(), "Keep May 14, 2027 free.")
  expect tab.texts(css(".habit .eyebrow, .habit h3, .marks li")) == [
    "Only a hunch so far",
    "I open a pair of commas and leave it open.",
    "The year in a full date: 1 mark",
    "Only a hunch so far",
    "I write dates without commas.",
    "The year in a full date: 1 mark",
  ]
}

fn try_three_pairs(tab: BrowserTab, title: Str) {
  tab.click("Try three pairs")
  expect tab.texts(css("#task")) == ["{title} · Pair 1 of 3"]
}

fn finish_round_well(tab: BrowserTab) {
  for _ in 0..3 {
    answer_pair_well(tab)
    move_on(tab)
  }
}

// The role of the commas that each pair of her round needs.
fn commas_in_round(tab: BrowserTab) -> List<Role> {
  (stored_desk(tab).round?.pairs else [])
    .flat_map(twins => twins.top.sentence.decisions() + twins.bottom.sentence.decisions())
    .map(decision => decision.role)
    .filter(role => role.need(:serial_comma) == :required)
}

test "her pairs move on to the kind that still has a mark" {
  tab = open_afresh()
  leave_bare(tab, [who_detail(), who_detail(), name()])
  expect tab.texts(css(".habit h3")) == ["I never set off a detail or a name."]
  try_three_pairs(tab, "Clauses with “who”")
  finish_round_well(tab)
  expect_card(tab, "Your private rule", 1, ["An extra name: 1 mark"])
  tab.click("My habits 1")
  try_three_pairs(tab, "Names")
  answer_pair_well(tab)
  tab.click("My habits")
  expect_card(tab, "A rule you’ve given up", 0, [])
}

test "slips at weekdays don't push out the year's last mark, which only a right year takes" {
  tab = open_afresh()
  leave_bare(tab, [year(), year(), weekday(), weekday(), weekday()])
  expect_card(tab, "Your private rule", 3, [
    "The year in a full date: 1 mark",
    "After the weekday: 2 marks",
  ])
  get_right(tab, [weekday(), weekday(), weekday()])
  expect_card(tab, "Your private rule", 1, ["The year in a full date: 1 mark"])
  try_three_pairs(tab, "Dates")
  expect commas_in_round(tab) == [:year, :year, :year]
  get_right(tab, [year()])
  expect_card(tab, "A rule you’ve given up", 0, [])
}

test "a rule keeps a mark for each of four kinds of place, with its meter full" {
  tab = open_afresh()
  answer(tab, interrupted(), "Toys, however must stay at home.")
  answer(tab, addressed(), "Thank you, parents for your help.")
  answer(tab, name(), "Our coach, Ana is here.")
  answer(tab, year(), "Keep May 14, 2027 free.")
  interruption: List<Text> = ["An interruption: 1 mark (comes up only in letters)"]
  others: List<Text> = [
    "The person addressed: 1 mark (comes up only in letters)",
    "An extra name: 1 mark",
    "The year in a full date: 1 mark",
  ]
  expect_card(tab, "Your private rule", 3, interruption + others)
  expect tab.attribute(css(".meter"), "aria-label") == "Strength 3 of 3"

  answer(tab, interrupted(), "Toys, however must stay at home.")
  expect_card(tab, "Your private rule", 3, others + interruption)
  tab.reload()
  tab.click("My habits 1")
  expect_card(tab, "Your private rule", 3, others + interruption)

  get_right(tab, [addressed(), name(), year()])
  expect_card(tab, "Your private rule", 1, interruption)
  get_right(tab, [interrupted()])
  expect_card(tab, "A rule you’ve given up", 0, [])
}

test "a kind that has no pairs is passed over, and the card says where to meet it" {
  tab = open_afresh()
  answer(tab, year(), "Keep May 14, 2027 free.")
  for _ in 0..2 {
    answer(tab, interrupted(), "Toys, however must stay at home.")
  }

  try_three_pairs(tab, "Dates")
  finish_round_well(tab)
  expect_card(tab, "Your private rule", 2, ["An interruption: 2 marks (comes up only in letters)"])
}

test "a habit whose marks have no pairs offers its usual ones, which clear none of them" {
  tab = open_afresh()
  slip = "Toys, however must stay at home."
  for _ in 0..2 { answer(tab, interrupted(), slip) }
  expect tab.texts(css(".tally")) == ["It has led you astray twice."]
  answer(tab, interrupted(), slip)
  marks: List<Text> = ["An interruption: 3 marks (comes up only in letters)"]
  expect_card(tab, "Your private rule", 3, marks)
  try_three_pairs(tab, "“Which” and “that”")
  finish_round_well(tab)
  expect tab.texts(css("#task")) == ["You got 3 of 3 pairs right."]
  expect_card(tab, "Your private rule", 3, marks)
}

test "with a mark at each of six kinds, her pairs are the usual ones and then the latest mark's" {
  tab = open_afresh()
  answer(tab, interrupted(), "Toys, however must stay at home.")
  answer(tab, addressed(), "Thank you, parents for your help.")
  answer(tab, name(), "Our coach, Ana is here.")
  answer(tab, year(), "Keep May 14, 2027 free.")
  answer(tab, who_detail(), "Our coach, who drives is here.")
  answer(tab, which_detail(), "Our bus, which is red is here.")
  kinds: List<Text> = [
    "An interruption: 1 mark (comes up only in letters)",
    "The person addressed: 1 mark (comes up only in letters)",
    "An extra name: 1 mark",
    "The year in a full date: 1 mark",
    "An extra detail, with “who”: 1 mark",
    "An extra detail, with “which”: 1 mark",
  ]
  expect_card(tab, "Your private rule", 3, kinds)
  expect tab.attribute(css(".meter"), "aria-label") == "Strength 3 of 3"

  try_three_pairs(tab, "“Which” and “that”")
  finish_round_well(tab)
  show_habits(tab)
  expect_card(tab, "Your private rule", 3, kinds[..5])
  try_three_pairs(tab, "Clauses with “who”")
}

test "a card's pairs keep to the years where she slipped, and three more have a weekday too" {
  tab = open_afresh()
  leave_bare(tab, [year(), year(), year()])
  try_three_pairs(tab, "Dates")
  expect commas_in_round(tab) == [:year, :year, :year]
  finish_round_well(tab)
  expect_card(tab, "A rule you’ve given up", 0, [])
  tab.click("Three more")
  expect tab.texts(css("#task")) == ["Dates · Pair 1 of 3"]
  expect commas_in_round(tab).has(:year) and commas_in_round(tab).has(:weekday)
}

test "a card takes up her unfinished round of the same pairs, just as she left it" {
  tab = open_afresh()
  leave_bare(tab, [year(), year(), year()])
  tab.click("Pairs")
  tab.click("Dates")
  answer_pair_well(tab)
  move_on(tab)
  tab.click(css("#top-1"))
  half_done = tab.texts(css(".sentence"))
  expect half_done.map(text => text.contains(",")) == [true, false]

  show_habits(tab)
  tab.click("Try three pairs")
  expect tab.texts(css("#task")) == ["Dates · Pair 2 of 3"]
  expect tab.texts(css(".sentence")) == half_done
}

test "a card quotes her latest three slips, though its last mark is of another kind" {
  tab = open_afresh()
  leave_bare(tab, [year(), weekday(), weekday(), weekday()])
  get_right(tab, [weekday(), weekday()])
  expect_card(tab, "Your private rule", 1, ["The year in a full date: 1 mark"])
  expect tab.texts(css(".quoted")) == List<Text>.filled(3, "Come on Friday May 14.")
}

test "a save whose marks were only counted gives them the kinds of its latest slips" {
  at_year = json.fill(
    `{"attempt": {"sentence": ?}, "decision": {"role": "year", "gap": {"phrase": 2, "word": 0}, "closing": {"phrase": 3, "word": 0}}}`,
    year(),
  )
  at_weekday = json.fill(
    `{"attempt": {"sentence": ?}, "decision": {"role": "weekday", "gap": {"phrase": 2, "word": 0}}}`,
    weekday(),
  )
  saved = `{"desk": {"style": "serial_comma", "letter": {"topic": "trip", "seed": 1, "date": "2027-03-01"}, `
    + `"notebook": {"trails": [["bare_dates", {"strength": 2, "is_found": true, "was_found": true, `
    + `"slip_count": 4, "resisted_count": 1, "latest_slips": [?]}]]}}}`
  tab = test_tabs.open_blank_tab()
  tab.store(:local, storage_key, saved.replace("?", "{at_year}, {at_year}, {at_weekday}"))
  tab.visit("/")
  tab.click("My habits 1")
  expect_card(tab, "Your private rule", 2, [
    "The year in a full date: 1 mark",
    "After the weekday: 1 mark",
  ])
  expect tab.count(css(".quoted")) == 3
  trail = stored_desk(tab).notebook.trail(:bare_dates)
  expect trail.marks == [Kind { role: :year }, Kind { role: :weekday }]
  expect (trail.slip_count, trail.resisted_count) == (4, 1)

  // Once it has been saved again, its marks no longer go by its slips.
  get_right(tab, [weekday(), weekday()])
  expect_card(tab, "Your private rule", 1, ["The year in a full date: 1 mark"])
  get_right(tab, [year()])
  expect_card(tab, "A rule you’ve given up", 0, [])
}

test "a save from when only the last three marks were kept has just those, and goes on from them" {
  saved = `{"desk": {"style": "serial_comma", "letter": {"topic": "trip", "seed": 1, "date": "2027-03-01"}, `
    + `"notebook": {"scores": [["year", {"right": 0, "total": 2}], ["weekday", {"right": 0, "total": 3}]], `
    + `"trails": [["bare_dates", {"stet_version": 2, "marks": [?, ?, ?], "is_found": true, `
    + `"was_found": true, "slip_count": 5, "resisted_count": 0}]]}}}`
  tab = test_tabs.open_blank_tab()
  tab.store(:local, storage_key, saved.replace("?", `{"role": "weekday", "is_who": false}`))
  tab.visit("/")
  tab.click("My habits 1")
  expect_card(tab, "Your private rule", 3, ["After the weekday: 3 marks"])
  leave_bare(tab, [year()])
  expect_card(tab, "Your private rule", 3, [
    "After the weekday: 2 marks",
    "The year in a full date: 1 mark",
  ])
}

test "a comma between two things gets a better rule about two things, while it has that mark" {
  tab = open_afresh()
  things = list(clause("she", "has"), ["a fever", "a rash", "a bad cough"]).wordings[1]
  for _ in 0..3 { answer(tab, things, "She has a fever, and a bad cough.") }
  expect tab.texts(css(".habit h3")) == ["I put a comma before every “and.”"]
  expect tab.has_text(css(".better"), "Just two things joined by “and” take no comma.")

  actions = two_actions(clause("we", "sing"), clause("we", "dance")).wordings[1]
  try_three_pairs(tab, "Lists")
  answer(tab, actions, "We sing, and dance.")
  expect tab.has_text(css(".better"), "two things") and tab.has_text(css(".better"), "a subject")
  get_right(tab, [things, things])
  expect not tab.has_text(css(".better"), "two things")
}

test "a writer who uses the serial comma isn't told that she never puts one before “and”" {
  tab = open_afresh()
  get_right(tab, [list(clause("", "pack"), ["hats", "coats", "boots"]).wordings[0]])
  line = two_actions(clause("the bus", "will leave at nine"), clause("it", "will be back by two"))
  leave_bare(tab, List.filled(3, line.wordings[0]))
  expect tab.texts(css(".habit h3")) == ["Lists aside, I never put a comma before “and.”"]
}
