// What's said about a sentence once it has been checked.
import ../grammar/explanation { finding_headline, headline, reason }
import ../grammar/marking { Attempt }
import ../grammar/revision { Finding }
import ../grammar/role { ListStyle }
import ../grammar/sentence { Sentence }
import ./sentences { tone }

pub view Notes(attempt: Attempt, style: ListStyle) {
  <ol class="notes">
    for at, ruling in attempt.rulings(style) key at {
      <li class={tone(ruling)}>
        <b>{headline(ruling)}</b>
        " "
        <small>{ruling.decision.role.label}</small>
        <p>{reason(attempt.sentence, ruling.decision, style)}</p>
      </li>
    }
  </ol>
}

// The errors in a sentence that she has proofread, and what became of each.
pub view FindingNotes(sentence: Sentence, findings: [Finding], style: ListStyle) {
  <ol class="notes">
    for at, finding in findings key at {
      <li class={tone(finding.ruling)}>
        <b>"{finding.outcome.label}: {finding_headline(finding)}"</b>
        " "
        <small>{finding.ruling.decision.role.label}</small>
        <p>{reason(sentence, finding.ruling.decision, style)}</p>
      </li>
    }
  </ol>
}

// The tagged phrases that the sentence was built from.
pub view Anatomy(sentence: Sentence) {
  <ol class="anatomy" aria-label="How the sentence was built">
    for at, phrase in sentence.phrases key at {
      <li><small>{phrase.tag.label}</small>" "<span>{phrase.text()}</span></li>
    }
  </ol>
}
