// The sentence that's being worked on, before and after checking, with its intended meaning.
import widgets/list_keys
import ../grammar/marking { Attempt, Ruling }
import ../grammar/role { ListStyle }
import ../grammar/sentence { Gap, Sentence }

view Meaning(sentence: Sentence) {
  if sentence.meaning is some(meaning) {
    <p class="meaning"><b>"What you mean"</b>" "<span>{meaning}</span></p>
  }
}

// A sentence whose gaps can be tapped. It's one stop for the Tab key, and the arrows move within
// it. If it came with commas, those are `drafted`, and her changes stand out from them.
pub view OpenSentence(id: HtmlName, attempt: Attempt, drafted: [Gap]? = none, on.toggle: Gap) {
  var focused: Size = 0
  live words = attempt.sentence.words()

  fn press(key: KeyEvent, at: Size, gap: Gap) {
    // These are the browser's shortcuts.
    if key.ctrl or key.meta { return }
    if key.key == "," {
      if not key.repeat { on.toggle(gap) }
    } else if list_keys.move_for(key.key, :row) is some(move)
        and not key.alt
        and at < @words.size - 1 {
      next = list_keys.item_after(move, at, @words.size - 1, :stop, _ => true) else return
      Window.focus("{id}-{next}")
      key.prevent_default()
    }
  }

  <Meaning sentence={attempt.sentence}/>
  <p class="sentence" role="group" aria-label={attempt.text()}>
    for at, word in @words key at {
      <span class="word">
        {word.text}
        if word.gap is some(gap) {
          has_comma = attempt.commas.has(gap)
          is_changed = drafted is some(commas) and commas.has(gap) != has_comma
          <button
            class="gap plain"
            class.in-draft={drafted is not none}
            class.changed={is_changed}
            id="{id}-{at}"
            aria-label="Comma between “{word.text}” and “{attempt.sentence.word_after(gap)}”"
            aria-pressed={has_comma}
            aria-description={if is_changed { "Changed from the draft" } else { none }}
            tabindex={if at == min(@focused, @words.size - 2) { 0 } else { -1 }}
            on.focus={@focused = at}
            // A double click would otherwise put the comma in and take it out again.
            on.click={if event.click_count <= 1 { on.toggle(gap) }}
            on.keydown={press(event, at, gap)}
          >
            if has_comma { "," }
          </button>
        }
      </span>
      " "
    }
  </p>
}

// The same sentence after checking, with a proofreader's marks. Their numbers match the notes.
// Every ruling is drawn, unless `only` has the ones to draw.
pub view MarkedSentence(attempt: Attempt, style: ListStyle, only: List<Ruling>? = none) {
  live rulings = only else attempt.rulings(style)

  <Meaning sentence={attempt.sentence}/>
  <p class="sr-only">"Correctly written: {attempt.corrected(style).text()}"</p>
  <p class="sentence" aria-hidden="true">
    for at, word in attempt.sentence.words() key at {
      <span class="word">
        {word.text}
        if word.gap is some(gap) {
          if @rulings.find_where(ruling => ruling.decision.covers(gap)) is some(index) {
            <ProofMark
              ruling={@rulings[index]}
              has_comma={attempt.commas.has(gap)}
              number={index + 1}
            />
          } else {
            <span class="gap in-draft">
              if attempt.commas.has(gap) { "," }
            </span>
          }
        }
      </span>
      " "
    }
  </p>
}

view ProofMark(ruling: Ruling, has_comma: Bool, number: Int) {
  is_inserted = not has_comma and ruling.verdict is :missing | :half_pair

  <span
    class="gap ruled {tone(ruling)}"
    class.inserted={is_inserted}
    class.struck={has_comma and ruling.verdict == :needless}
    data-note={number}
  >
    if has_comma or is_inserted { "," }
  </span>
}

pub fn tone(ruling: Ruling) -> Literal {
  match ruling.verdict {
    :right => "is-right"
    :your_choice => "is-optional"
    :missing | :needless | :half_pair => "is-wrong"
  }
}
