# Commas in Letters Home

A comma drill for someone who writes a school's letters. It builds each sentence from tagged
phrases, so it knows the role of every gap. That lets it explain every comma and work out the
private rule behind your mistakes.

Pick the way your office writes a list, and then use the five screens.

- **Letter.** Tap the gaps that need commas and press Check. Six sentences make a letter about a
  trip, an absence or a meeting. Tap any comma in the finished letter to see why it's there.
- **Pairs.** Two sentences are nearly identical, and only one needs the mark. The page offers these
  when it finds a habit, and you can also choose from all nine kinds.
- **My habits.** The page watches for thirteen private rules, such as "I put a comma before every
  'and,'" and quotes the sentences that gave yours away. Each card names the kinds of place where
  you still have to go against the rule.
- **Office style.** Change the list style, read every rule beside your record, or start over.
- **Proofread.** A teacher's draft of a whole letter has its commas in already, and up to four
  errors. Put commas in, take them out or leave them alone, and check it once. You get what you
  caught, missed and added, the fair copy and your latest ten results.

From the keyboard, Tab reaches the sentence, the arrows move between its gaps, and Space or the
comma key puts a comma in. Your work is kept in the browser, and nothing is sent anywhere.

The page is written in Stet, whose pages are experimental. It has been tried only in Chromium.

    stet run --watch                  # serves it at http://127.0.0.1:8080
    stet prove --thorough             # proves the claims
    stet test --thorough --scripts    # runs the tests, some of them in Chromium
    stet release                      # writes the site to site/dist

## The rules that it keeps

The proofs cover the code that marks your commas and keeps your record. They leave out three things.

- **The English.** They take each phrase's tag, and the table of which gaps need commas, as given.
  Tests check the phrasebook for some mistakes, but no editor has read it.
- **The screens.** All that they show is only tested. So is that each button does the right thing,
  and that a tap reaches the right sentence and gap.
- **Crashes.** A proof says nothing about a step that panics.

In the table, a *place* is a gap, or the two gaps of a pair of commas. A *slip* is a mistake that one
of the thirteen habits would make, and it gives that habit a *mark*. A habit starts as a *hunch*, and
becomes your rule at three marks. A *kind* of place is, roughly, a row of "Where commas go." Your
*record* is your scores and your habits.

| Rule | Proved | Only tested |
|-|-|-|
| Marking is fair | A sentence is all correct just when it has every required comma and no forbidden one. Every comma that's required, or that you put in, is judged, and the verdict is true. A comma is printed in the same gap where it's judged | The words of each explanation, and the capital letter |
| Optional commas are never marked wrong | Just four kinds of comma are optional. None is ever judged a mistake, and correcting a sentence keeps your choice. A month and day never change the rule for the comma before a clause, a reason or a closing "too" | That the phrasebook makes the right gaps optional, that none is drawn as wrong, and that no word such as "and" or "which" hides inside a phrase |
| The letter is what you wrote, mended | The letter has every sentence that you checked, in order, corrected and with your optional commas. None is dropped until you start over, or finish the letter and start the next | That it has six sentences |
| The office's list style applies throughout | The style settles the last comma of a list and nothing else. Each sentence, pair and draft is scored in the style that you checked it in. Changing the style moves on from any that you've checked, and forgets your record for the ends of lists and no other | That every screen uses the office's style, in its own words too |
| Paired commas are one decision | The gaps on both sides of a phrase that's set off are one decision. No gap is judged twice, and each decision that's scored is worth one point | Which phrases are set off, and that a pair gets one note |
| A full date is marked fairly | The comma after the weekday is one decision, and the year is another. The year takes a second comma just when the sentence goes on. A date with those commas and no others is never marked wrong, wherever it stands. No comma may go between the month and the day, or between the main clause and the weekday | That the weekday, the day and the year agree with the calendar, how often full dates come up, and the words of their notes |
| The meaning is given when it matters | A sentence with a detail or a name that could be either extra or essential always has a meaning. The wording with commas gets the meaning that the phrasebook calls extra, and the other gets the essential one | That the meaning is shown wherever the sentence is, and that it fits. That test goes by key words: "all of" or "only one" must go with commas, "some" or "two" with none, and the meaning must name the subject |
| Only one of a pair needs the mark | In either style, one sentence needs a comma and the other needs none. A pair counts as right just when both sentences are | That the two differ by only a few words, and that a habit's pairs practice a kind of place where it has a mark, if there are such pairs |
| Each answer counts once | Checking a sentence, a pair or a draft enters it in your record once. Checking again changes nothing, and nothing but a Check adds to your record | That this holds across a reload and in two tabs |
| A habit takes evidence | Nothing counts as your rule, or as one that you've given up, on fewer than three slips. A slip is always a real mistake, at a place that the habit gets wrong. If your own mistake is just what a habit predicts, it always counts as a slip, and only once. A correct sentence never adds a slip or strengthens a habit | What each habit predicts, and the choice of sentences to test a hunch. For each of the thirteen, an imaginary writer with just that habit is found out within ten letters, on the seeds that the test tries. So are two writers whose two habits meet at one kind of place |
| A habit is broken only where you slipped | A wrong answer never leaves a hunch or a habit with fewer marks. A right answer takes away only a mark of its own kind of place, and your rule stands until right answers have cleared all its marks. A kind where you slip has a mark until you get that kind right or erase your record, and all that while the rule is never called given up, or one that you don't seem to have. That leaves out slips whose marks an earlier version had dropped. If you get one kind of place wrong every time, and the habit's other kinds right, it never counts as given up | Which kind a place is, that a sentence's slips are entered first, that no sentence tries a habit twice at one kind of place, and the kinds that an older save's marks get. On the seeds that the test tries, a writer who slips at one kind is found out, and letters alone clear her marks once she stops |
| Nothing in your record is erased without your yes | Starting over, and forgetting your record for the ends of lists, each take a yes in a dialog. Nothing else lowers a score or a count of slips. Without a yes, the style changes just when you have no record for the ends of lists. Besides starting over, just two functions, in state.stet, write to the browser's storage | What the dialogs say, that a no leaves your work as it was, that starting over leaves nothing of yours in the browser, and that those two functions never replace your work with a fresh start |
| A draft's result is true | Each place is called caught, missed or added by the commas that it had and has. Caught and missed add up to the draft's errors, and both are zero just when it had none. The letter is right just when none is missed or added. The fair copy has every sentence, corrected and with your optional commas. Check puts the result ahead of the last nine, and nothing else changes that list until you start over | The words of the result and of each note, and which cards are shown |
| A draft's commas aren't yours | No rule gets a mark for a mistake that the draft had already made at that place, but any other mistake of a rule's that your change makes is a slip. A place that you didn't change never gives a habit a mark or takes one away. It's scored only if it's an error, and then as wrong. A tap never changes what the draft had | That a changed place otherwise counts just as it would on the Letter screen, and that your changes are the ones shown |
| A draft stays until you check it | Picking a topic never replaces an unchecked draft. A change of style leaves the draft with the same errors, and undoes your changes at the ends of lists and no others. Working on a draft never changes your letter or your round of pairs, and working on those never changes the draft | That it survives a reload, and that older saves load |
| A draft is a fair test | Nothing | That it has six sentences, two of them with two kinds of comma, the number and kinds of its errors, that one error fits your marks, and that a wrong gap looks like a right one |

Tests also run random steps through the code and through a plain model of these rules, and compare
the two.

A page test can't be a phone or force colors, so two scripts in site/test drive Chromium themselves,
and need Python 3. One checks that no screen is wider than an emulated phone, at five widths from 320
pixels up, even during an animation. The other takes pictures in forced colors, light and dark, and
checks that the gaps, your changes, the marking and the meter can be seen and told apart.

Saved work is checked each time that it's loaded. If a sentence has lost its meaning, a pair doesn't
have just one sentence that needs commas, or a habit has too few slips behind it, the page says that
the work couldn't be read, and offers to start afresh. A copy stays in the browser until you start
over.

The build refuses code that makes a request, or has a link or a picture that loads from an address,
by a limit in package.stet. That doesn't cover the style sheets.

## Dates in full

- Each topic has a sentence that goes on after a date such as "Friday, January 29, 2027," and one
  that ends with it. They come up in letters and drafts, about as often as each sentence with a
  shorter date, and never in pairs.
- The comma after the weekday is one decision, and the year is another. Each has its own note and
  its own row in "Where commas go."
- The year takes a comma on both sides, except at the end of a sentence, where the period closes it.
  No comma goes before the weekday, or between the month and the day.
- The weekday, the day and the year of every date agree with the calendar.
- A date that's written correctly is never marked wrong, wherever it stands in its sentence.

## Proofreading

- A draft has six sentences, and at least two need commas of two kinds. A list is one kind, and so
  is a date. The date line, the greeting and the closing are right, and can't be changed.
- It has from zero to four errors, and one draft in eight has none. An error is a needed comma or
  pair left out, half a pair, or a comma or pair that one of the habits would wrongly put in. Nothing
  shows how many there are, or where, until you check.
- If a habit or a hunch has marks, a draft with errors has one that it would make, at a kind of place
  where it has a mark.
- *Caught* was wrong and is now right, *missed* was wrong and still is, and *added* was right and is
  now wrong. So caught and missed add up to the draft's errors, and the letter is right just when
  none is missed or added. The note on an added error begins "New error," since you may have made
  it by taking a comma out.
- A place that you changed goes in your record as it would on the Letter screen, and a pair is
  changed if either gap is. A gap that you change back is unchanged.
- But no rule gets a mark for a mistake that the draft had already made at that place. So if you take
  out just half of a wrong pair, it's missed and counts as wrong, and that's all. A change that makes
  some other rule's mistake gives that rule a mark.
- A place that you left as the draft had it never gives a habit a mark or takes one away. If it's an
  error it counts as wrong in "Where commas go," and otherwise it counts for nothing.
- A change of list style leaves an unchecked draft with the same errors, and undoes your changes at
  the ends of its lists and no others. It puts a checked draft away. Past results stand.
- Proofreading leaves the letter and the round as they were. Starting over clears the draft and the
  results too.

## Choices that the brief left open

- The punctuation is American. Four commas are optional: after a short opening phrase, between two
  very short clauses, before "because" and before a closing "too."
- A gap inside a phrase is scored only if you put a comma in it. An optional gap scores as right.
- A slip gives a habit one mark, which belongs to the kind of place where you slipped. The kinds are
  the rows of "Where commas go," except that details with "who" are apart from those with "which" or
  "that." A right answer, where the habit would be wrong, takes away the oldest mark of that kind.
- A wrong answer never takes a mark away, from a hunch or a habit. That has a limit: if you have a
  rule backwards, you may be shown two opposite rules, each with its own kind of place.
- Three marks of any kinds make a habit, and it's broken at none. A kind keeps its last mark until
  you get that kind right. So at three marks or more, a slip replaces the oldest mark whose kind would
  still have one, counting the new mark. If there's no such mark, the new one is added, and the meter
  stays full. The card lists the kinds by their oldest marks. It quotes the latest three slips, which
  may all be of other kinds than the marks that are left.
- A full date tries "I write dates without commas" in two places, and each counts. So a bare one is
  two slips, and a right one can take away a weekday's mark and a year's. A sentence's slips are
  entered first, so a habit is never broken by a sentence that follows it.
- The next sentences favor the kinds where a hunch has marks, and then those where a habit does.
  But after forty decisions, or about five letters, an untested rule comes before a habit, at any
  row of "Where commas go" that you haven't seen yet. Until you first slip at a rare kind, such as a
  weekday, it can still be many letters in coming.
- In work that was saved before marks had kinds, they take the kinds of the habit's latest slips.
- The pairs for a habit go by its marks. They're the habit's usual pairs if those fit any mark, and
  otherwise they fit the latest mark that has pairs. An interruption and the person addressed have
  none, so the card says that they come up only in letters. With no other marks, it offers the usual
  pairs, which are then only practice.
- Dates from a card are all years, or all weekdays, if its marks are. From the menu or "Three more"
  they have both. An unfinished round of the same pairs is taken up again as it was.
- The last comma of a list is a habit of its own, and isn't evidence about "every 'and.'"
- Changing the list style restyles the letter and forgets your record for the ends of lists. It asks
  first if you have one, even one that's all right answers. No old answer is marked again.
- A quoted slip shows only the mistake in question. Any others in that sentence are mended.
- Old work isn't kept. Starting a letter discards the finished one, and "Other pairs" or a round of
  another kind discards an unfinished round. Checked answers stay in your record.
- A draft's sentences and optional commas are chosen before its errors. So one with no errors still
  has a place where you have a mark, and one to four errors are equally likely in the rest. It goes by
  your marks at the moment when you pick the topic.
- The sentences that were written for drafts don't come up on the Letter screen or in pairs. Two on
  each topic have a full date and a second kind of comma, as one with a weekday and one with a year
  do. Otherwise full dates would be the rarer kind in drafts.
- A draft can't be swapped for another until it's checked. A result has the date of its check, and
  only the latest ten are kept.
- A checked draft is entered a sentence at a time, in order. Its cards are for the habits that your
  own changes slipped into and that still stand after that. As on the Letter screen, a hunch has none.
- In forced colors, as in a high contrast theme, the text and the empty gaps follow the theme. Your
  commas stay blue and the marking stays red and green, each in its light or dark shade.
- Dates in letters are real weekdays near today. They take no account of holidays, so a letter can
  say that a child was absent on New Year's Day.

## The code

Everything is in site/src. The first four folders have no vars or views.

| | |
|-|-|
| grammar/ | Roles, tagged phrases, sentences, marking, proofread sentences and explanations |
| phrasebook/ | The patterns that join phrases, and the phrases for each topic |
| habits/ | What each private rule predicts, and the evidence for it |
| drill/ | Letters, rounds of pairs, drafts to proofread and the choice of their sentences |
| views/ | The screens. state.stet saves the desk, and navigation.stet picks the screen |

To add a sentence, add one line to a topic in phrasebook/. Its marking, its explanations and its
pair follow from the pattern that you choose. If it has two readings, word them with the key words
in phrasebook/meanings.tests. Apart from a full date, a test refuses a pattern that tries one habit
in two places, since a right answer at one could take away the mark just earned at the other. A
sentence that's only for drafts goes in its topic's `longer_lines`, under the point that it makes.

The page uses Stet's look, icons, tabs, dialog, popover, list keys and data table. It leaves out
tooltips, which didn't appear on a touch screen, and shortcuts, since its only keys belong to the
gap that has the focus. It leaves out the diff view too, since a change to a draft has to be shown on
the gap that you tap.
