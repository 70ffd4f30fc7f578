// Helpers for the page tests.
import json { Json }
import test_tabs { BrowserTab, css, open_blank_tab }
import time { Date }
import ./drill/desk { Desk }
import ./drill/round { Twins }
import ./drill/writers { commas_by }
import ./grammar/marking { Attempt }
import ./grammar/revision { Revision }
import ./grammar/role { ListStyle }
import ./samples { written_as }
import ./grammar/sentence { Sentence }
import ./habits/habit { Habit }
import ./habits/notebook { Notebook }
import ./phrasebook/topic { Topic }

pub const storage_key = "commas-in-letters-home"

// Opens the page at a letter that begins with this sentence.
pub fn open_at(
  sentence: Sentence,
  style: ListStyle = :serial_comma,
  date: Str = "2027-03-01",
) -> BrowserTab {
  tab = open_blank_tab()
  letter =
    json.fill(`{"topic": "trip", "seed": 1, "date": ?, "current": {"sentence": ?}}`, date, sentence)
  tab.store(
    :local,
    storage_key,
    "\{\"desk\": \{\"style\": \"{style.name}\", \"letter\": {letter}}}",
  )
  tab.visit("/")
  tab
}

data Stored { desk: Desk }
Stored is Json { is_saved = true }

pub fn stored_desk(tab: BrowserTab) -> Desk {
  text = tab.stored(:local, storage_key) else panic("nothing is saved")
  (json.try_decode<Stored>(text) else panic("the desk can't be read")).desk
}

data StoredNotebook { notebook: Notebook }
StoredNotebook is Json { is_saved = true }

// Saves this notebook, with a letter that begins with this sentence.
pub fn store_work(tab: BrowserTab, notebook: Notebook, sentence: Sentence) {
  saved = json.fill(
    `{"desk": {"style": "serial_comma", "notebook": ?, "letter": {"topic": "trip", "seed": 1, "date": "2027-03-01", "current": {"sentence": ?}}}}`,
    json.parse(json.encode(StoredNotebook { notebook })).at("notebook").tree(),
    sentence,
  )
  tab.store(:local, storage_key, saved)
}

pub fn gap(before: Str, after: Str) -> Text { "Comma between “{before}” and “{after}”" }

// Taps the gaps of the sentence with this id, until it reads as `text` does.
pub fn write(tab: BrowserTab, id: Str, text: Str) {
  for at, word in text.split(' ').list() {
    if word.ends_with(",") { tab.click(css("#{id}-{at}")) }
  }
}

pub fn current_sentence(tab: BrowserTab) -> Sentence {
  (stored_desk(tab).letter.current else panic("the letter is complete")).sentence
}

pub fn move_on(tab: BrowserTab) { tab.click(css("#next")) }

// Writes letters as someone with this habit would, and stops at the check that exposes it.
pub fn write_until_found(tab: BrowserTab, habit: Habit) {
  for _ in 0..60 {
    if tab.is_visible("Ready to send") { tab.click("An absence") }
    sentence = current_sentence(tab)
    write(tab, "gap", sentence.written_with(commas_by(habit, sentence, stored_desk(tab).style)))
    tab.click("Check")
    if tab.is_visible("Your private rule") { return }
    move_on(tab)
  }

  panic("the habit was never found")
}

pub fn current_pair(tab: BrowserTab) -> Twins {
  stored_desk(tab).round?.current() else panic("there's no pair")
}

pub fn answer_pair_well(tab: BrowserTab) {
  (twins, style) = (current_pair(tab), stored_desk(tab).style)
  write(tab, "top", twins.top.sentence.text(style))
  write(tab, "bottom", twins.bottom.sentence.text(style))
  tab.click("Check")
}

// One of the phrasebook's sentences, with the commas that `text` has. If its words have two
// readings, this is the one that needs commas. It's from a letter of March 1 or January 9, 2027.
pub fn drafted(text: Str) -> Attempt {
  today = Date.from_day_number(if text.contains("March") { 20_878 } else { 20_827 })
  for seed in 0..100 {
    points = Topic.all.flat_map(topic => topic.draft(seed, today).sentences_to_proofread())
    for sentence in points.flat_map(point => point) {
      if sentence.written_with([]) == text.replace(",", "") { return written_as(sentence, text) }
    }
  }

  panic("the phrasebook doesn't have this sentence: {text}")
}

// These fill out a draft. They're right, and have a place that each of several habits gets wrong.
pub const right_sentences: List<Text> = [
  "The meeting will begin in the library at 6:30 and will be over by eight.",
  "If you let us know a week ahead, we can provide child care.",
  "You can visit the classrooms after the principal has spoken.",
  "Places, however, must be reserved in advance.",
  "You know that your ideas make a real difference to our plans.",
]

// Opens the Proofread screen at a draft of six sentences that begins with these.
pub fn open_draft(
  texts: [Text],
  notebook: Notebook = Notebook(),
  style: ListStyle = :serial_comma,
) -> BrowserTab {
  open_draft_of(texts.map(drafted), notebook: notebook, style: style)
}

pub fn open_draft_of(
  attempts: [Attempt],
  notebook: Notebook = Notebook(),
  style: ListStyle = :serial_comma,
) -> BrowserTab {
  tab = open_blank_tab()
  store_draft(tab, attempts, notebook, style)
  tab.visit("/")
  tab.click("Proofread")
  tab
}

pub fn store_draft(tab: BrowserTab, attempts: [Attempt], notebook: Notebook, style: ListStyle) {
  fillers = right_sentences[..6 - attempts.size].map(drafted)
  revisions = (attempts + fillers).map(attempt => Revision(attempt))
  saved = json.fill(
    `{"desk": {"style": ?, "notebook": ?, "letter": {"topic": "trip", "seed": 1, "date": "2027-03-01", "current": {"sentence": ?}}, "proofreading": {"topic": "meeting", "seed": 1, "date": "2027-02-26", "revisions": ?}}}`,
    style,
    json.parse(json.encode(StoredNotebook { notebook })).at("notebook").tree(),
    revisions[0].attempt.sentence,
    revisions,
  )
  tab.store(:local, storage_key, saved)
}

// Taps the gap after a word, in one of the draft's sentences.
pub fn tap_after(tab: BrowserTab, sentence: Int, word: Str) {
  words = tab.texts(css(".line .sentence"))[sentence].replace(",", "").split(' ').list()
  at = words.find(word) else panic("the sentence doesn't have that word")
  tab.click(css("#draft-{sentence}-{at}"))
}

// The rows of "Where commas go" that have a record, and what each says.
pub fn record_rows(tab: BrowserTab) -> List<Text> {
  tab.click("Office style")
  (labels, records) = (tab.texts(css(".where")), tab.texts(css(".record")))
  expect labels.size == 24
  tab.click("Proofread")
  List
    .filled_by(labels.size, at => "{labels[at]}: {records[at]}")
    .filter(row => not row.ends_with("Not seen yet"))
}
