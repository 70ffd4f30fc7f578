# Reviews

The bugs in the two reviews of January 9, 2027, have been fixed, and the owner has answered their
questions. README.md has the rules as they now stand.

## January 9, 2027, at 33e777e

I found no wrong marking, no lost work and no panic. There are two small bugs in how the page looks,
and three things about habits for the owner to decide.

**What I tried,** on the built page in Chromium:

- Random play against a separate model of the marking: 950 sentences, 170 pairs and 234 drafts, with
  changes of style and reloads, in three time zones and across New Year and a leap day. Every result,
  fair copy and weekday agreed. I also read every sentence of the phrasebook, for one seed.
- Saves from three earlier builds, a save cut short and then put back, and storage that's full or
  blocked. The work came back, or the page said that it couldn't be read or saved.
- Two tabs checking one draft at once, a frozen tab, Back, starting over, the keyboard, double clicks
  and double taps, and where taps land on gaps and commas at widths from 320 to 1280 pixels.

### Bugs

1. **With high contrast on, the gaps and some of her changes can't be seen.** Turn on forced colors,
   as a Windows contrast theme does (I used Chromium's emulation, light and dark). Open a draft, and
   take out one of its commas.
   - *Right:* she can see where to tap, and which gaps she has changed. The screen says "Your changes
     show in blue," and the proofreading ticket asks for it.
   - *Seen:* nothing shows where the comma was, so her change looks like the teacher's own text. No
     empty gap is drawn, there or on the Letter screen, though taps still work. A habit's meter
     shows three empty bars when it has two marks.
2. **On a phone, a finished letter makes the page wider than the screen.** On a touch screen 375
   pixels wide (emulated), check six sentences and tap "Finish the letter."
   - *Right:* the page stays 375 pixels wide, as it is for the six sentences.
   - *Seen:* it becomes 443 wide, and still is five seconds later and after a reload. A swipe slides
     it 68 pixels sideways, which cuts off the start of every line. It doesn't happen with reduced
     motion, or in a narrow desktop window.

### For the owner to decide

These follow README.md's choices, but may tell her something untrue about herself.

1. **Should one mistake in a date cancel the mark for another?** She writes "We have set aside Friday
   January 29, 2027 for a trip," with no comma after the weekday or the year. The weekday gives "I
   write dates without commas" a mark, and the open year takes it away in the same Check. After four
   of these, that rule is under "Habits that you don't seem to have," while "After the weekday" says
   "0 of 4 right." I played ten letters as a writer with just those two faults, twelve times. In six
   runs the rule was never found, and five ended with it on that list and no weekday ever right.
2. **Should a rule be given up while a kind where she slipped has never been right?** Only the last
   three marks count. She leaves two full dates bare, and then three weekdays. The card now names
   only the weekday, and its pairs are all weekdays. She gets those three right, and it says "A rule
   you've given up," while "The year in a full date" says "0 of 2 right."
3. **Should a wrong answer bring back "A rule you've given up"?** After that, she leaves a year bare,
   and the rule is a hunch again. She then writes "January 29, 2027 for," which is marked wrong, and
   the card goes back to "A rule you've given up." The year says "0 of 4 right."

## January 9, 2027, a second look, at 488d795

I found no new bug. There are two more things about habits for the owner to decide. The code hasn't
changed since the review above, so its bugs and questions are still open.

**What I tried,** on the released site in Chromium, served from a subfolder:

- Writers with two habits at once: each of the 77 pairs that can go together, for ten letters, three
  times. In 75 pairs both habits were always found, and no writer was given a rule that wasn't hers.
  The other two pairs are in question 1.
- One sitting of 300 letters, which didn't slow down. The save stayed near 21 KB, and starting over
  then left nothing of hers in the browser.
- 207 commas tapped in fair copies, at five sizes, among them a phone on its side and a window 300
  pixels high. Each explanation opened whole and on the screen.
- Double clicks where the next screen puts Check or another button under the pointer, and quick taps
  on neighboring gaps. Nothing was checked or erased unseen, and no tap was lost.
- Copying a letter, printing the guide and the habits, dark mode, large text, the accessibility tree
  (but no real screen reader), browsers in Arabic, Thai and German, and clocks at 1970 and 2100.

### For the owner to decide

Both follow README.md's choices, but tell her something untrue about herself.

1. **Should a rule be one "that you don't seem to have" when she has never once gone against it
   rightly?** This is the first question above, but it needs no date, and the two mistakes can be in
   different sentences. I played each of these writers for ten letters, twenty times.
   - She never sets off a detail or a name, and opens every other pair without closing it, as in
     "Toys, however must stay at home." Each bare detail takes a mark from "I open a pair of commas
     and leave it open." That rule was found in 4 runs, and 15 ended with it under "Habits that you
     don't seem to have," after as many as seven slips and no pair ever closed.
   - She puts a comma after every long subject, and none after an opening clause. "I put a comma
     wherever I'd take a breath" was found in 7 runs, and 12 ended with it on that list. In one of
     them, her record for "After a long subject" was 0 of 4.
2. **Should taking out half of a teacher's wrong pair give her a mark for the half that's left?** A
   draft has "The speakers, who are new to the school, will introduce themselves," and only some of
   them are new. She takes out the comma before the verb and misses the other. That gives "I put a
   comma before every 'who'" a mark, so the next drafts bring the same error. Two drafts later it was
   "Your private rule," and the card quoted the teacher's three commas as hers, though she had never
   put in a comma. The proofreading ticket does say that a pair is changed if either gap is, but also
   that the draft's commas aren't hers.
