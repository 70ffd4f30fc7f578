// The letter as it will be sent. It grows as sentences are checked, and each comma explains itself.
import time { Date }
import widgets/menus
import ../grammar/explanation { reason }
import ../grammar/marking { Attempt }
import ../grammar/role { ListStyle }
import ../grammar/sentence { Meaning }
import ../phrasebook/calendar { spelled_out }
import ../phrasebook/plan { Plan }

const sentences_per_paragraph = 3

// `next` is the sentence that she's at, or none once the letter is complete.
pub view Paper(plan: Plan, date: Date, written: [Attempt], style: ListStyle, next: Int? = none) {
  <article class="paper" aria-label="Your letter">
    <Opening plan={plan} date={date} is_explained={true}/>
    for start in 0..plan.points.size by sentences_per_paragraph {
      <p class="body">
        for at in start..min(start + sentences_per_paragraph, plan.points.size) {
          if written.get(at) is some(attempt) {
            <FairSentence attempt={attempt} style={style}/>
            if attempt.sentence.meaning is not none {
              <sup>{footnotes(written[..at + 1]).size}</sup>
            }
            " "
          } else {
            <span class="unwritten" class.next={at == next}></span>
          }
        }
      </p>
    }
    <Closing is_explained={true} is_stamped={next is none}/>
    <Footnotes written={written}/>
  </article>
}

// The same sheet round a body that's still to be proofread. Its own commas are only print.
pub view DraftPaper(plan: Plan, date: Date, children: view()) {
  <article class="paper is-draft" aria-label="The draft">
    <Opening plan={plan} date={date} is_explained={false}/>
    children()
    <Closing is_explained={false} is_stamped={false}/>
  </article>
}

view Opening(plan: Plan, date: Date, is_explained: Bool) {
  live day = spelled_out(date)

  <header><b>"Maple Hill Elementary"</b>" "<span>"From the school office"</span></header>
  <p class="date">
    <WithComma
      text={@day.date}
      why="A comma keeps the day and the year apart."
      is_explained={is_explained}
    />
    " {@day.year}"
  </p>
  <h3>{plan.heading}</h3>
  <p>
    <WithComma
      text={plan.greeting}
      why="A friendly greeting ends with a comma."
      is_explained={is_explained}
    />
  </p>
}

view Closing(is_explained: Bool, is_stamped: Bool) {
  <p class="closing">
    <WithComma
      text="Warm regards"
      why="A comma follows the closing of a letter."
      is_explained={is_explained}
    />
    <span class="signature">"The School Office"</span>
    if is_stamped { <span class="stamp">"Proofread"</span> }
  </p>
}

view FairSentence(attempt: Attempt, style: ListStyle) {
  sentence = attempt.sentence

  <span class="written">
    for at, word in sentence.words() key at {
      if at > 0 { " " }
      if word.gap is some(gap) and attempt.commas.has(gap) {
        <WithComma text={word.text} why={reason(sentence, sentence.decision_at(gap), style)}/>
      } else {
        {word.text}
      }
    }
  </span>
}

// The comma is a button, so it has to be kept from wrapping to a line without its word.
view WithComma(text: Str, why: Str, is_explained: Bool = true) {
  <span class="with-comma">
    {text}
    if is_explained {
      <menus.Popover
        class="comma plain"
        aria-label="Comma after “{text}”"
        popup_label="Why this comma is here"
        popup_class="why"
      >
        view label() { "," }
        {why}
      </menus.Popover>
    } else {
      ","
    }
  </span>
}

fn footnotes(written: [Attempt]) -> List<Meaning> {
  written.filter_map(attempt => attempt.sentence.meaning)
}

view Footnotes(written: [Attempt]) {
  <footer>
    for at, meaning in footnotes(written) key at { <p class="footnote">"{at + 1}. {meaning}"</p> }
    <p>"Tap any comma to see why it’s there."</p>
  </footer>
}
