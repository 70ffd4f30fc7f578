// Helpers for the page tests.
import json { Json }
import test_tabs { BrowserTab, css, open_blank_tab, open_tab }
import time { Date }
import ./drill/desk { Desk }
import ./drill/round { Twins }
import ./drill/writers { commas_by }
import ./grammar/marking { Attempt }
import ./grammar/phrase { clause }
import ./grammar/revision { Revision }
import ./grammar/role { ListStyle }
import ./grammar/sentence { Sentence }
import ./habits/habit { Habit }
import ./habits/notebook { Notebook }
import ./phrasebook/patterns { list }
import ./phrasebook/topic { Topic }
import ./samples { today, written_as }

pub const storage_key = "commas-in-letters-home"

// The parts of a saved desk that a test sets up. The page gives the rest their defaults.
data Setup { desk: DeskSetup }
Setup is Json { is_saved = true }

data DeskSetup is Json {
  style: ListStyle,
  notebook: Notebook,
  letter: LetterSetup,
  proofreading: DraftSetup?,
}

data LetterSetup is Json { topic: Topic, seed: Int, date: Date, current: Attempt }
data DraftSetup is Json { topic: Topic, seed: Int, date: Date, revisions: List<Revision> }

// This is neither the letter's date nor the clock's, so a test can tell which the page shows.
const draft_date: Date = Date.of(2027, 2, 26) else panic("not a date")

// Saves a desk whose letter begins with this sentence. It has a draft only if one is given.
pub fn store_desk(
  tab: BrowserTab,
  sentence: Sentence,
  style: ListStyle = :serial_comma,
  notebook: Notebook = Notebook(),
  draft: List<Attempt>? = none,
) {
  letter = LetterSetup { topic: :trip, seed: 1, date: today, current: Attempt { sentence } }
  proofreading = draft.map(attempts => DraftSetup {
    topic: :meeting,
    seed: 1,
    date: draft_date,
    revisions: attempts.map(attempt => Revision(attempt)),
  })

  setup = Setup { desk: DeskSetup { style, notebook, letter, proofreading } }
  tab.store(:local, storage_key, json.encode(setup))
}

data Stored { desk: Desk }
Stored is Json { is_saved = true }

pub fn stored_desk(tab: BrowserTab) -> Desk {
  text = tab.stored(:local, storage_key) else panic("nothing is saved")
  (json.try_decode<Stored>(text) else panic("the desk can't be read")).desk
}

// Opens the page as a new writer does, and picks the serial comma.
pub fn open_afresh() -> BrowserTab {
  tab = open_tab("/")
  tab.click("With the serial comma")
  tab
}

// Opens the page at a letter that begins with this sentence.
pub fn open_at(
  sentence: Sentence,
  style: ListStyle = :serial_comma,
  notebook: Notebook = Notebook(),
) -> BrowserTab {
  tab = open_blank_tab()
  store_desk(tab, sentence, style: style, notebook: notebook)
  tab.visit("/")
  tab
}

// The letter begins "Bring pens, glue, and tape."
pub fn open_at_list(style: ListStyle = :serial_comma) -> BrowserTab {
  open_at(list(clause("", "bring"), ["pens", "glue", "tape"]).wordings[0], style: style)
}

// The tab's label ends with the number of habits found, if any are, so this matches just the name.
pub fn show_habits(tab: BrowserTab) { tab.click(css("[role=tab]", showing: "My habits")) }

pub fn gap(before: Str, after: Str) -> Text { "Comma between “{before}” and “{after}”" }

// Taps the gaps of the sentence with this id, until it reads as `text` does.
pub fn write(tab: BrowserTab, id: Str, text: Str) {
  for at, word in text.split(' ').list() {
    if word.ends_with(",") { tab.click(css("#{id}-{at}")) }
  }
}

pub fn current_sentence(tab: BrowserTab) -> Sentence {
  (stored_desk(tab).letter.current else panic("the letter is complete")).sentence
}

pub fn move_on(tab: BrowserTab) { tab.click(css("#next")) }

// Writes letters as someone with this habit would, and stops at the check that exposes it.
pub fn write_until_found(tab: BrowserTab, habit: Habit) {
  for _ in 0..60 {
    if tab.is_visible("Ready to send") { tab.click("An absence") }
    sentence = current_sentence(tab)
    write(tab, "gap", sentence.written_with(commas_by(habit, sentence, stored_desk(tab).style)))
    tab.click("Check")
    if tab.is_visible("Your private rule") { return }
    move_on(tab)
  }

  panic("the habit was never found")
}

pub fn current_pair(tab: BrowserTab) -> Twins {
  stored_desk(tab).round?.current() else panic("there's no pair")
}

pub fn answer_pair_well(tab: BrowserTab) {
  (twins, style) = (current_pair(tab), stored_desk(tab).style)
  write(tab, "top", twins.top.sentence.text(style))
  write(tab, "bottom", twins.bottom.sentence.text(style))
  tab.click("Check")
}

// One of the phrasebook's sentences for a letter of `today`, with the commas that `text` has. If
// its words have two readings, this is the one that needs commas.
pub fn from_phrasebook(text: Str) -> Attempt {
  for seed in 0..100 {
    points = Topic.all.flat_map(topic => topic.plan(seed, today).sentences_to_proofread())
    for sentence in points.flat_map(point => point) {
      if sentence.written_with([]) == text.replace(",", "") { return written_as(sentence, text) }
    }
  }

  panic("the phrasebook doesn't have this sentence: {text}")
}

// These fill out a draft. They're right, and have a place that each of several habits gets wrong.
pub const right_sentences: List<Text> = [
  "The meeting will begin in the library at 6:30 and will be over by eight.",
  "If you let us know a week ahead, we can provide child care.",
  "You can visit the classrooms after the principal has spoken.",
  "Places, however, must be reserved in advance.",
  "You know that your ideas make a real difference to our plans.",
]

// Opens the Proofread screen at a draft of six sentences that begins with these.
pub fn open_draft(
  texts: [Text],
  notebook: Notebook = Notebook(),
  style: ListStyle = :serial_comma,
) -> BrowserTab {
  open_draft_of(texts.map(from_phrasebook), notebook: notebook, style: style)
}

pub fn open_draft_of(
  attempts: [Attempt],
  notebook: Notebook = Notebook(),
  style: ListStyle = :serial_comma,
) -> BrowserTab {
  tab = open_blank_tab()
  draft = filled_out(attempts)
  store_desk(tab, draft[0].sentence, style: style, notebook: notebook, draft: draft)
  tab.visit("/")
  tab.click("Proofread")
  tab
}

// A draft of six sentences that begins with these.
pub fn filled_out(attempts: [Attempt]) -> List<Attempt> {
  attempts + right_sentences[..6 - attempts.size].map(from_phrasebook)
}

// Taps the gap after a word, in one of the draft's sentences.
pub fn tap_after(tab: BrowserTab, sentence: Int, word: Str) {
  words = tab.texts(css(".line .sentence"))[sentence].replace(",", "").split(' ').list()
  at = words.find(word) else panic("the sentence doesn't have that word")
  tab.click(css("#draft-{sentence}-{at}"))
}

// The rows of "Where commas go" that have a record, and what each says.
pub fn record_rows(tab: BrowserTab) -> List<Text> {
  tab.click("Office style")
  (labels, records) = (tab.texts(css(".where")), tab.texts(css(".record")))
  expect labels.size == 24
  tab.click("Proofread")
  List
    .filled_by(labels.size, at => "{labels[at]}: {records[at]}")
    .filter(row => not row.ends_with("Not seen yet"))
}
