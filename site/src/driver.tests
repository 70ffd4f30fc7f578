// Helpers for the page tests.
import json { Json }
import test_tabs { BrowserTab, css, open_blank_tab }
import ./drill/desk { Desk }
import ./drill/round { Twins }
import ./drill/writers { commas_by }
import ./grammar/role { ListStyle }
import ./grammar/sentence { Sentence }
import ./habits/habit { Habit }
import ./habits/notebook { Notebook }

pub const storage_key = "commas-in-letters-home"

// Opens the page at a letter that begins with this sentence.
pub fn open_at(sentence: Sentence, style: ListStyle = :serial_comma) -> BrowserTab {
  tab = open_blank_tab()
  letter = json.fill(
    `{"topic": "trip", "seed": 1, "date": "2027-03-01", "current": {"sentence": ?}}`,
    sentence,
  )
  tab.store(
    :local,
    storage_key,
    "\{\"desk\": \{\"style\": \"{style.name}\", \"letter\": {letter}}}",
  )
  tab.visit("/")
  tab
}

data Stored { desk: Desk }
Stored is Json { is_saved = true }

pub fn stored_desk(tab: BrowserTab) -> Desk {
  text = tab.stored(:local, storage_key) else panic("nothing is saved")
  (json.try_decode<Stored>(text) else panic("the desk can't be read")).desk
}

data StoredNotebook { notebook: Notebook }
StoredNotebook is Json { is_saved = true }

// Saves this notebook, with a letter that begins with this sentence.
pub fn store_work(tab: BrowserTab, notebook: Notebook, sentence: Sentence) {
  saved = json.fill(
    `{"desk": {"style": "serial_comma", "notebook": ?, "letter": {"topic": "trip", "seed": 1, "date": "2027-03-01", "current": {"sentence": ?}}}}`,
    json.parse(json.encode(StoredNotebook { notebook })).at("notebook").tree(),
    sentence,
  )
  tab.store(:local, storage_key, saved)
}

pub fn gap(before: Str, after: Str) -> Text { "Comma between “{before}” and “{after}”" }

// Taps the gaps of the sentence with this id, until it reads as `text` does.
pub fn write(tab: BrowserTab, id: Str, text: Str) {
  for at, word in text.split(' ').list() {
    if word.ends_with(",") { tab.click(css("#{id}-{at}")) }
  }
}

pub fn current_sentence(tab: BrowserTab) -> Sentence {
  (stored_desk(tab).letter.current else panic("the letter is complete")).sentence
}

pub fn move_on(tab: BrowserTab) { tab.click(css("#next")) }

// Writes letters as someone with this habit would, and stops at the check that exposes it.
pub fn write_until_found(tab: BrowserTab, habit: Habit) {
  for _ in 0..60 {
    if tab.is_visible("Ready to send") { tab.click("An absence") }
    sentence = current_sentence(tab)
    write(tab, "gap", sentence.written_with(commas_by(habit, sentence, stored_desk(tab).style)))
    tab.click("Check")
    if tab.is_visible("Your private rule") { return }
    move_on(tab)
  }

  panic("the habit was never found")
}

pub fn current_pair(tab: BrowserTab) -> Twins {
  stored_desk(tab).round?.current() else panic("there's no pair")
}

pub fn answer_pair_well(tab: BrowserTab) {
  (twins, style) = (current_pair(tab), stored_desk(tab).style)
  write(tab, "top", twins.top.sentence.text(style))
  write(tab, "bottom", twins.bottom.sentence.text(style))
  tab.click("Check")
}
