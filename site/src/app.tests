import test_tabs { css, open_tab, role }
import ./driver { current_sentence, gap, move_on, open_at, storage_key, write }
import ./grammar/phrase { clause, phrase }
import ./grammar/sentence { Sentence }
import ./phrasebook/patterns { Readings, because, briefly, list, named, scene, too }

with test_tabs

fn coach(wording: Int) -> Sentence {
  readings = Readings { extra: "We have one coach.", essential: "We have two coaches." }
  named(clause("our coach", "will lead"), "Ana", readings).wordings[wording]
}

// On Monday, please pack hats, coats, and boots.
fn packing() -> Sentence {
  list(clause("", "please pack"), ["hats", "coats", "boots"])
    .opened_by(phrase(:opening_phrase, "on Monday")).wordings[0]
}

test "the first screen shows what commas do, and starts a letter once a style is picked" {
  tab = open_tab("/")
  expect tab.texts(css(".sample")) == [
    "The students who forgot their forms will stay at school.",
    "The students, who forgot their forms, will stay at school.",
  ]
  expect tab.texts(css(".reading"))[1].starts_with("Everyone forgot.")
  expect tab.texts(css(".example")) == ["Hats, coats, and boots", "Hats, coats and boots"]
  tab.click("Without the serial comma")
  expect tab.texts(css("#task")) == ["Letter 1 · Sentence 1 of 6"]
  expect driver.stored_desk(tab).style == :no_serial_comma
}

test "a letter is dated by the writer's own calendar" {
  // It's just after nine on Monday morning in Greenwich.
  (zone, date) =
    each(("America/New_York", "March 1, 2027"), ("Pacific/Honolulu", "February 28, 2027"))
  tab = test_tabs.open_blank_tab()
  tab.set_time_zone(zone)
  tab.visit("/")
  tab.click("With the serial comma")
  expect tab.texts(css(".date")) == [date]
}

test "a tap puts a comma in, and another takes it out" {
  tab = open_at(packing())
  tab.click(gap("hats", "coats"))
  tab.click(gap("pack", "hats"))
  expect tab.texts(css(".sentence")) == ["On Monday please pack, hats, coats and boots."]
  tab.click(gap("pack", "hats"))
  expect tab.texts(css(".sentence")) == ["On Monday please pack hats, coats and boots."]
}

test "checking marks each decision, in the sentence and in the notes" {
  tab = open_at(packing())
  write(tab, "gap", "On Monday please pack, hats, coats and boots.")
  tab.click("Check")
  expect tab.texts(css("#result")) == ["2 things to fix"]
  expect tab.texts(css(".notes b"))
    == ["Your choice", "This takes no comma", "Right: a comma", "This needs a comma"]
  expect tab.texts(css(".word:has(.is-optional)")) == ["Monday"]
  expect tab.texts(css(".word:has(.is-right)")) == ["hats,"]
  expect tab.texts(css(".word:has(.is-wrong)")) == ["pack,", "coats,"]
  expect tab.texts(css(".sheet .sr-only"))
    == ["Correctly written: On Monday please pack hats, coats, and boots."]
  expect tab.texts(css(".word:has(.struck)")) == ["pack,"]
  expect tab.texts(css(".word:has(.inserted)")) == ["coats,"]
  expect tab.attribute(css(".inserted"), "data-note") == "4"
  expect tab.texts(css(".anatomy small"))
    == ["opening phrase", "main clause", "first item", "next item", "last item"]
}

test "an optional comma is right either way, and a list goes by the office's style" {
  start = each("On Monday", "On Monday,")
  tab = open_at(packing(), style: :no_serial_comma)
  write(tab, "gap", "{start} please pack hats, coats and boots.")
  tab.click("Check")
  expect tab.texts(css("#result")) == ["All correct"]
  expect tab.is_visible("Your office puts no comma before the “and” that ends a list.")
}

test "none of the four optional commas is marked, put in or taken out" {
  (first, second) = (clause("we", "leave"), clause("you", "wave"))
  (line, with_comma) = each(
    (scene("at nine", first), "At nine, we leave."),
    (briefly(first, second), "We leave, and you wave."),
    (because(first, second), "We leave, because you wave."),
    (too(first), "We leave, too."),
  )
  text = each(with_comma, with_comma.replace(",", ""))
  tab = open_at(line.wordings[0])
  write(tab, "gap", text)
  tab.click("Check")
  expect tab.texts(css("#result")) == ["All correct"]
    and tab.texts(css(".notes b")) == ["Your choice"]
  expect tab.count(css(".is-wrong, .struck, .inserted")) == 0
  expect tab.texts(css(".sentence")) == [text] and tab.texts(css(".written")) == [text]
}

test "half a pair is one thing to fix" {
  tab = open_at(coach(0))
  write(tab, "gap", "Our coach, Ana will lead.")
  tab.click("Check")
  expect tab.texts(css("#result")) == ["1 thing to fix"]
  expect tab.texts(css(".notes b")) == ["You opened the pair but didn’t close it"]
  expect tab.texts(css(".word:has([data-note='1'])")) == ["coach,", "Ana,"]
  expect tab.texts(css(".word:has(.inserted)")) == ["Ana,"]
}

test "the meaning is shown before and after checking" {
  tab = open_at(coach(1))
  expect tab.texts(css(".sheet .meaning span")) == ["We have two coaches."]
  tab.click("Check")
  expect tab.texts(css(".sheet .meaning span")) == ["We have two coaches."]
  expect tab.texts(css("#result")) == ["All correct"]
  expect tab.texts(css(".body sup")) == ["1"]
  expect tab.texts(css(".footnote")) == ["1. We have two coaches."]
}

test "a sentence can be done from the keyboard" {
  tab = open_at(coach(0))
  tab.press_in(gap("Our", "coach"), "right")
  tab.press(",")
  tab.press("right")
  tab.press("space")
  tab.press("tab")
  tab.press("enter")
  expect tab.texts(css("#result")) == ["All correct"]
  tab.press("enter")
  expect tab.texts(css("#task")) == ["Letter 1 · Sentence 2 of 6"]
  tab.press("tab")
  expect tab.is_focused(css("#gap-0"))
}

test "a finished letter adds up its decisions, and leads to the next" {
  tab = open_at(packing())
  tab.click("Check")
  move_on(tab)
  var decisions = 4
  for _ in 1..6 {
    write(tab, "gap", current_sentence(tab).text(:serial_comma))
    tab.click("Check")
    decisions += tab.count(css(".notes li"))
    move_on(tab)
  }

  expect tab.is_visible("You got {decisions - 2} of {decisions} decisions right.")
  tab.click("A meeting")
  expect tab.texts(css("#task")) == ["Letter 2 · Sentence 1 of 6"]
  expect tab.texts(css(".paper h3"))[0].starts_with("An invitation to")
}

test "the letter gets each sentence once it's checked, with its mistakes mended" {
  tab = open_at(packing())
  expect tab.texts(css(".date")) == ["January 9, 2027"]
  write(tab, "gap", "On Monday, please, pack hats coats and boots.")
  expect tab.count(css(".written")) == 0 and tab.count(css(".unwritten")) == 6
  tab.click("Check")
  expect tab.texts(css(".written")) == ["On Monday, please pack hats, coats, and boots."]
}

test "the letter keeps the writer's choice of an optional comma, to its last sentence" {
  start = each("On Monday", "On Monday,")
  tab = open_at(packing(), style: :no_serial_comma)
  write(tab, "gap", "{start} please pack hats coats, and boots.")
  for count in 1..=6 {
    tab.click("Check")
    checked = tab.texts(css(".written"))
    expect checked.size == count and checked[0] == "{start} please pack hats, coats and boots."
    move_on(tab)
    expect tab.texts(css(".written")) == checked
  }
}

test "a comma in the letter says why it's there, and a footnote gives the meaning" {
  tab = open_at(coach(0))
  tab.click("Check")
  expect tab.texts(css(".body sup")) == ["1"]
  expect tab.texts(css(".footnote")) == ["1. We have one coach."]
  tab.click("Comma after “Ana”")
  expect tab.has_text(role(:dialog), "“Our coach” can be only one person")
}

test "the commas of the date line, the greeting and the closing say why they're there" {
  (words, why) = each(
    ("January 9", "A comma keeps the day and the year apart."),
    ("Dear Families", "A friendly greeting ends with a comma."),
    ("Warm regards", "A comma follows the closing of a letter."),
  )
  tab = open_at(packing())
  tab.click("Comma after “{words}”")
  expect tab.texts(role(:dialog)) == [why]
}

test "footnotes are numbered in order, whichever sentences have them" {
  tab = open_at(packing())
  var meanings = List<Text>()
  for _ in 0..6 {
    meanings.append(tab.texts(css(".meaning span")))
    tab.click("Check")
    move_on(tab)
  }

  expect not meanings.is_empty()
  expect tab.texts(css(".body sup")) == List.filled_by(meanings.size, at => "{at + 1}")
  expect tab.texts(css(".footnote"))
    == List.filled_by(meanings.size, at => "{at + 1}. {meanings[at]}")
}

test "a reload keeps half-done work, and doesn't offer a second try" {
  tab = open_at(coach(0))
  tab.click(gap("coach", "Ana"))
  tab.reload()
  expect tab.texts(css(".sentence")) == ["Our coach, Ana will lead."]
  tab.click("Check")
  tab.reload()
  expect tab.texts(css("#result")) == ["1 thing to fix"]
}

test "a saved sentence that has lost its meaning is never shown" {
  tab = open_at(coach(0))
  saved = tab.stored(:local, storage_key) else ""
  tab.store(:local, storage_key, saved.replace("\"meaning\"", "\"lost\""))
  tab.reload()
  expect tab.is_visible("With the serial comma") and tab.count(css(".sentence")) == 0
}

test "a double click puts in one comma, and skips nothing" {
  set_time_limit(120s)
  tab = open_at(packing())
  tab.resize(1280, 800)
  expect not tab.overflows_horizontally(css("html"))
  tab.double_click(gap("hats", "coats"))
  expect tab.texts(css(".sentence")) == ["On Monday please pack hats, coats and boots."]
  for number in 1..=6 {
    expect tab.texts(css("#task")) == ["Letter 1 · Sentence {number} of 6"]
    tab.double_click("Check")
    expect tab.is_visible(css("#result"))
    tab.double_click(css("#next"))
    expect tab.count(css(".gap[aria-pressed=true]")) == 0
  }

  expect tab.is_visible("Ready to send")
}

test "two tabs share one letter, and a mistake is counted once" {
  first = open_at(coach(0))
  second = open_tab("/")
  first.click(gap("coach", "Ana"))
  expect second.texts(css(".sentence")) == ["Our coach, Ana will lead."]
  second.click("Check")
  expect first.texts(css("#result")) == ["1 thing to fix"]
  move_on(first)
  second.click("My habits")
  expect second.texts(css(".tally")) == ["It has led you astray once."]
}

test "the drill goes on when nothing can be saved" {
  tab = open_at(coach(0))
  tab.set_storage_full(true)
  write(tab, "gap", "Our coach, Ana, will lead.")
  tab.click("Check")
  expect tab.texts(css("#result")) == ["All correct"]
}

test "every screen fits a small phone" {
  set_time_limit(120s)
  tab = open_tab("/")
  tab.resize(320, 640)
  expect not tab.overflows_horizontally(css("html"))
  tab.click("With the serial comma")
  driver.write_until_found(tab, :unclosed_pair)
  for control in [
    "Letter", "Office style", "My habits 1", "Pairs", "Names", "Check", "Proofread", "A trip",
    "Check",
  ] {
    tab.click(control)
    expect not tab.overflows_horizontally(css("html"))
  }
}

test "random taps and keys never break the page" {
  set_time_limit(120s)
  tab = open_at(coach(0))
  tab.run_random_steps(150)
}
