// The desk, as it's kept in this browser. The views change it only through these functions.
import json { Json }
import locale
import storage
import time { Date }
import ./drill/desk { Desk }
import ./drill/round { Position }
import ./grammar/kind { Kind }
import ./grammar/pair { Contrast }
import ./grammar/role { ListStyle }
import ./grammar/sentence { Gap }
import ./phrasebook/topic { Topic }

// There's no desk until the office's list style has been chosen.
data Saved { desk: Desk? = none }
Saved is Json { is_saved = true }

const storage_key = "commas-in-letters-home"

live saved = storage.slot(storage_key, Saved {})

pub live desk = @saved.value.desk
pub live is_unreadable = @saved.is_unreadable

fn change_desk(change: pure fn(edit Desk)) {
  @saved.change(it => if edit it.desk is some(open_desk) { change(edit open_desk) })
}

fn new_seed() -> Int { Random.below(1_000_000_000) }

fn today() -> Date { locale.local_date(Clock.now()) else time.date(Clock.now()) }

pub fn choose_style(style: ListStyle) {
  (seed, date) = (new_seed(), today())
  @saved.change(it => if it.desk is none { it.desk = Desk(style, seed, date) })
  change_desk(it => it.set_style(style))
}

pub fn forget_and_choose_style(style: ListStyle) {
  change_desk(it => it.forget_and_set_style(style))
}

pub fn toggle_in_letter(gap: Gap) { change_desk(it => it.toggle_in_letter(gap)) }

pub fn check_sentence() { change_desk(it => it.check_sentence()) }

pub fn next_sentence() { change_desk(it => it.next_sentence()) }

pub fn next_letter(topic: Topic) {
  (seed, date) = (new_seed(), today())
  change_desk(it => it.next_letter(topic, seed, date))
}

pub fn start_round(contrast: Contrast, marks: [Kind]) {
  (seed, date) = (new_seed(), today())
  change_desk(it => it.start_round(contrast, seed, date, marks: marks))
}

pub fn toggle_in_pair(position: Position, gap: Gap) {
  change_desk(it => it.toggle_in_pair(position, gap))
}

pub fn check_pair() { change_desk(it => it.check_pair()) }

pub fn next_pair() { change_desk(it => it.next_pair()) }

pub fn end_round() { change_desk(it => it.end_round()) }

pub fn start_draft(topic: Topic) {
  (seed, date) = (new_seed(), today())
  change_desk(it => it.start_draft(topic, seed, date))
}

pub fn toggle_in_draft(sentence: Int, gap: Gap) {
  change_desk(it => it.toggle_in_draft(sentence, gap))
}

pub fn check_draft() {
  date = today()
  change_desk(it => it.check_draft(date))
}

pub fn start_over() {
  @saved.set(Saved {})

  // The slot keeps copies of text that it couldn't read in full, under keys such as "….unread".
  for key in Storage.keys(:local) {
    if key == storage_key or key.starts_with("{storage_key}.") {
      _ = Storage.set(:local, key, none)
    }
  }
}
