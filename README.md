# Commas in Letters Home

This page is a comma drill for someone who writes a school's letters. You tap the gaps in a sentence
that need commas, and it explains each one. From your mistakes it works out your private rule, such
as a comma before every "and," and gives you practice at breaking it. Your work stays in the browser.

## Try it

The page is written in Stet. Run this in the project's folder, and open http://127.0.0.1:8080.

    stet run --watch

1. Choose "With the serial comma," then "Pairs," and then "Before “and”." You get two sentences like
   these. The words are drawn at random, but the taps and the answers below are always the same.

   > The office opens at seven each morning and it takes absence reports by phone.
   >
   > The office opens at seven each morning and takes absence reports by phone.

2. Tap the gap before "and" in both, and press Check. The page says "1 thing to fix." The sentence
   with a second subject gets "Right: a comma," and the other gets this note:

   > **This takes no comma.** What follows “and” has no subject of its own. One subject is doing two
   > things, and a comma would cut it off from the second.

3. Do the same in the next two pairs, and press "Finish the round." The page has found you out:

   > Your private rule: **I put a comma before every “and.”** One subject with two actions: 3 marks

There are five screens.

- **Letter** sets you the sentences of a letter about a trip, an absence or a meeting, one at a time.
  You can tap any comma in the letter to see why it's there.
- **Pairs** has nine kinds of nearly identical sentences, in rounds of three pairs.
- **My habits** has a card for each private rule that the page has noticed, out of thirteen.
- **Office style** lets you change the list style or start over. Its table, "Where commas go," gives
  every rule of punctuation beside your score.
- **Proofread** gives you a teacher's *draft* of a whole letter, with its commas in already. You mend
  it and check it once.

From the keyboard, Tab reaches the sentence, the arrows move between its gaps, and Space or the comma
key puts a comma in.

## The rules

Each part below says which rules are proved and which are only tested. The proofs cover the code that
marks your commas and keeps your *record*, which is your scores and your habits. They leave out three
things.

- They take the English as given: each phrase's tag, and the table of which gaps need commas. Tests
  check the phrasebook for some mistakes, but no editor has read it.
- They don't cover the screens. What those show and say, and what each tap does, is only tested.
- They say nothing about a step that panics.

### Marking

A *place* is a gap, or the two gaps of a pair of commas. These rules are proved.

- A sentence is all correct just when it has every required comma and no forbidden one. Each comma
  that's required, or that you put in, gets a true verdict, and is printed in the gap that's judged.
- Each place is one decision, worth one point. A gap inside a phrase is scored only if you put a
  comma in it.
- Just four commas are optional: after a short opening phrase, between two very short clauses, before
  "because" and before a closing "too." They score as right either way, and correcting a sentence
  keeps your choice.
- In a full date such as "Friday, January 29, 2027," the weekday is one decision and the year is
  another. The year takes a second comma just when the sentence goes on, and no comma goes between
  the main clause and the weekday, or the month and the day. Written that way, a date is never marked
  wrong, wherever it stands.
- A month and day never change the rule for the comma before a clause, a reason or a closing "too."
- If a detail or a name could be either extra or essential, its sentence has a meaning. The wording
  with commas gets the one that the phrasebook calls extra.
- Checking a sentence, a pair or a draft enters it in your record once, and nothing else adds to it.

It's only tested that each decision gets one note, that the weekday and the year each have a row in
"Where commas go," and that a meaning is shown with its sentence and fits it. The test of that fit
goes by key words, such as "only one" and "some."

### Letters

It's proved that the letter has every sentence that you checked, in order and corrected. None is
dropped until you start over, or finish the letter and start the next. The rest is only tested.

- A letter or a draft has six sentences.
- Its dates are real weekdays near today, and agree with the calendar.
- Each topic has a sentence that ends with a full date, and one that goes on after it. Each comes up
  about as often as a shorter date, in letters and in drafts, but never in pairs.
- The next sentence favors the kinds of place where a hunch has marks, and then those where a habit
  does. After forty decisions, or about five letters, an untested rule comes before a habit, at any
  row of "Where commas go" that you haven't seen yet.

### Habits

A *slip* is a mistake that one of the thirteen rules would make. It gives that rule a *mark*, which
belongs to the *kind* of place where you slipped. The kinds are the rows of "Where commas go," except
that details with "who" are apart from those with "which" or "that." These rules are proved.

- A slip is always a real mistake. Each of your own mistakes that a rule predicts is a slip, once.
- A rule with a mark is a *hunch*. At three marks it becomes a *habit*, and stays one until it has
  none, when it counts as given up.
- A right answer, where the rule would be wrong, takes away its oldest mark of that kind. A wrong
  answer never leaves it with fewer marks.
- At three marks or more, a slip replaces the oldest mark whose kind would still have one, counting
  the new mark. If there's none such, the new mark is added.
- So a kind where you slip has a mark until you go against the rule there, or erase your record. All
  that while the rule is never called given up, or one that you don't seem to have.

The rest is only tested, as are what each rule predicts and which kind a place is.

- A full date tries "I write dates without commas" at both its places, and no other sentence tries a
  rule twice. Slips are entered first, so a sentence that follows a habit never breaks it.
- The last comma of a list has a rule of its own, and isn't evidence about "every 'and.'"
- A card lists its kinds by their oldest marks, and its meter is full at three marks. It quotes your
  latest three slips, whatever their kinds, with any other mistakes in those sentences mended.
- A checked sentence or draft shows a card for each habit that you slipped into and that still
  stands. It shows none for a hunch.
- On the seeds that the tests try, an imaginary writer with any one habit is found out within ten
  letters, and so are two writers whose two habits meet at one kind of place. One who slips at just
  one kind is found out too, and letters alone clear her marks once she stops.

### Pairs

It's proved that in either list style just one sentence of a pair needs a comma, and that a pair is
right just when both sentences are. The rest is only tested.

- The two sentences differ by only a few words.
- A card offers its rule's usual pairs if those fit any mark, and otherwise those for the latest mark
  that has pairs. An interruption and the person addressed have none, so the card says that they
  come up only in letters. With no other marks, it offers the usual pairs, just for practice.
- Dates from a card are all years, or all weekdays, if its marks are. From the menu or "Three more"
  they have both.
- An unfinished round of the same pairs is taken up again as it was. "Other pairs" or a round of
  another kind discards it, though its checked answers stay in your record.

### Proofreading

These rules are proved.

- A place is *caught* if it was wrong and is now right, *missed* if it's still wrong, and *added* if
  it was right and is now wrong. Caught and missed add up to the draft's errors, and the letter is
  right just when none is missed or added. The fair copy has every sentence, corrected.
- A place that you left as the draft had it never gives a mark or takes one away. It's scored only if
  it's an error, and then as wrong. A pair is changed if either gap is, and a gap that you change
  back is unchanged.
- A rule's mistake at a place that you changed is a slip, unless the draft had already made it there.
- Check enters the sentences in order, and adds a dated result to your list of the latest ten.
  Nothing else changes that list until you start over.
- A draft can't be swapped for another until it's checked, and a tap never changes what it had.
  Working on it never changes your letter or your round, nor do they change it.

The rest is only tested.

- A place that you changed otherwise counts just as it would on the Letter screen. Taking out half of
  a wrong pair is missed and counts as wrong, but gives no mark.
- The note on an added error begins "New error," since you may have made it by taking a comma out.
- At least two sentences need two kinds of comma, where a list is one kind and so is a date. The date
  line, the greeting and the closing are right, and can't be changed.
- One draft in eight has no errors, and one to four are equally likely in the rest. An error is a
  needed comma or pair left out, half a pair, or a comma or pair that some rule would wrongly put in.
- If you have marks when you pick the topic, the draft has a place of a marked kind. If it has any
  errors, one is that rule's mistake there.
- Nothing gives the errors away until you check. The sentences and their optional commas are chosen
  first, and a wrong gap looks like a right one.

### The list style

These rules are proved.

- The style settles the last comma of a list and nothing else. Work is scored in the style that you
  checked it in, and is never marked again.
- A change of style restyles the letter, and moves on from any sentence, pair or draft that you've
  checked. An unchecked draft keeps its errors, and loses just your changes at the ends of lists.
- It also forgets your record for the ends of lists, and no other. So it goes ahead unasked just
  when you have no such record, not even of right answers.

It's only tested that every screen uses the style, in the page's own words too.

### Your saved work

It's proved that nothing in your record is erased without your yes in a dialog, whether you start
over or change the style, and that nothing else lowers a score or a count of slips. It's also proved
that besides starting over, just two functions in state.stet write to the browser's storage. The rest
is only tested.

- Your work survives a reload, and two tabs share it without counting an answer twice. A no in a
  dialog leaves it as it was.
- Starting over leaves nothing of yours in the browser.
- Older saves load. Marks that were saved without kinds take those of the habit's latest slips.
- Work is checked as it's loaded, for faults such as a lost meaning or a habit with too few slips. If
  it can't be read, the page says so and offers a fresh start. A copy stays until you start over.

The build refuses code that makes a request, or has a link or a picture that loads from an address,
by a limit in package.stet. That doesn't cover the style sheets.

## Limits

- The punctuation is American.
- Stet's pages are experimental, and this one has been tried only in Chromium, with phones and high
  contrast only emulated.
- If you have a rule backwards, you may be shown two opposite rules, each with its own kind of place.
- Until you first slip at a rare kind of place, such as a weekday, it can be many letters in coming.
- Marks that an earlier version had dropped aren't brought back.
- Finished letters aren't kept.
- Dates take no account of holidays, so a letter can say that a child was absent on New Year's Day.

## The code

    stet prove --thorough             # proves the claims
    stet test --thorough --scripts    # runs the tests, some of them in Chromium
    stet release                      # writes the site to site/dist

The program is in site/src, where state.stet saves the work and navigation.stet picks the screen.
Only those two files, app.stet and views/ have vars or views.

- **grammar/** builds sentences from tagged phrases, and marks and explains their commas. A
  `Revision` is one sentence of a draft, with your changes.
- **phrasebook/** has the patterns that join phrases, the staff, the calendar, and a `Plan` for each
  topic. A plan has a `Point` for each sentence of a letter or a draft.
- **habits/** has what each rule predicts, and the `Notebook` that holds your record. The terms of
  its claims are in notebook_specs.stet.
- **drill/** has the `Desk`, with its letter, round and draft. The order of preference for the next
  sentence is the table in chooser.stet.
- **views/** has the screens.

To add a sentence, add a line to one point of a topic in phrasebook/. Its marking, its explanations
and its pair follow from the pattern that you choose. If it has two readings, word them with the key
words in meanings.tests. A line that's only for drafts goes in the point's `longer_lines`. Two of
those on each topic have a full date, which would otherwise be the rarer kind of date in drafts.

Tests stand beside the code, and share the values in samples.tests and the page helpers in
driver.tests. In drill/, model.tests runs random steps through the desk and a plain model of these
rules, discovery.tests plays the imaginary writers, and frequency.tests counts errors and dates.

A page test can't be a phone or force colors, so two Python 3 scripts in site/test drive Chromium
themselves. One checks that no screen is wider than a phone, from 320 pixels up. The other checks
that the gaps, your changes, the marking and the meter can be told apart in forced colors. There the
text and the empty gaps follow the theme, while your commas stay blue and the marking red and green.

The page uses Stet's look, icons, tabs, dialog, popover, list keys and data table. It leaves out
tooltips, which didn't appear on a touch screen, and shortcuts, since its only keys belong to the
gap that has the focus. It leaves out the diff view too, since a change to a draft has to be shown on
the gap that you tap.
