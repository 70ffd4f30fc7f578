// The letter as it will be sent. It grows as sentences are checked, and each comma explains itself.
import widgets/menus
import ../drill/letter { Letter }
import ../grammar/explanation { reason }
import ../grammar/marking { Attempt }
import ../grammar/role { ListStyle }
import ../grammar/sentence { Meaning }
import ../phrasebook/draft { spelled_out }

const sentences_per_paragraph = 3

pub view Paper(letter: Letter, style: ListStyle) {
  live draft = letter.draft()
  live written = letter.fair_copy(style)
  live day = spelled_out(letter.date)

  <article class="paper" aria-label="Your letter">
    <header><b>"Maple Hill Elementary"</b>" "<span>"From the school office"</span></header>
    <p class="date">
      <WithComma text={@day.date} why="A comma keeps the day and the year apart."/>
      " {@day.year}"
    </p>
    <h3>{@draft.heading}</h3>
    <p><WithComma text={@draft.greeting} why="A friendly greeting ends with a comma."/></p>
    for start in 0..@draft.points.size by sentences_per_paragraph {
      <p class="body">
        for at in start..min(start + sentences_per_paragraph, @draft.points.size) {
          if @written.get(at) is some(attempt) {
            <FairSentence attempt={attempt} style={style}/>
            if attempt.sentence.meaning is not none {
              <sup>{footnotes(@written[..at + 1]).size}</sup>
            }
            " "
          } else {
            <span class="unwritten" class.next={at == letter.finished_count()}></span>
          }
        }
      </p>
    }
    <p class="closing">
      <WithComma text="Warm regards" why="A comma follows the closing of a letter."/>
      <span class="signature">"The School Office"</span>
      if letter.current is none { <span class="stamp">"Proofread"</span> }
    </p>
    <Footnotes written={@written}/>
  </article>
}

view FairSentence(attempt: Attempt, style: ListStyle) {
  sentence = attempt.sentence

  <span class="written">
    for at, word in sentence.words() key at {
      if at > 0 { " " }
      if word.gap is some(gap) and attempt.commas.has(gap) {
        <WithComma text={word.text} why={reason(sentence, sentence.decision_at(gap), style)}/>
      } else {
        {word.text}
      }
    }
  </span>
}

// The comma is a button, so it has to be kept from wrapping to a line without its word.
view WithComma(text: Str, why: Str) {
  <span class="with-comma">
    {text}
    <menus.Popover
      class="comma plain"
      aria-label="Comma after “{text}”"
      popup_label="Why this comma is here"
      popup_class="why"
    >
      view label() { "," }
      {why}
    </menus.Popover>
  </span>
}

fn footnotes(written: [Attempt]) -> List<Meaning> {
  written.filter_map(attempt => attempt.sentence.meaning)
}

view Footnotes(written: [Attempt]) {
  <footer>
    for at, meaning in footnotes(written) key at { <p class="footnote">"{at + 1}. {meaning}"</p> }
    <p>"Tap any comma to see why it’s there."</p>
  </footer>
}
