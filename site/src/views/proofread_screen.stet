// A teacher's draft, which is proofread as a whole letter and checked once.
import ../drill/desk { Desk }
import ../drill/proofreading { Proofreading }
import ../grammar/revision { Revision, Tally }
import ../grammar/role { ListStyle }
import ../state
import ./controls { CheckBar }
import ./habit_card { HabitCard }
import ./notes { FindingNotes }
import ./paper { DraftPaper, Paper }
import ./results { Results }
import ./sentences { MarkedSentence, OpenSentence }
import ./topic_choice { TopicChoice }

pub view ProofreadScreen(desk: Desk) {
  <div class.column={desk.proofreading?.is_checked != true}>
    match desk.proofreading {
      none => <Invitation/>
      some(draft) if draft.is_checked => <CheckedDraft desk={desk} draft={draft}/>
      some(draft) => <OpenDraft draft={draft}/>
    }
    if not desk.results.is_empty() { <Results results={desk.results}/> }
  </div>
}

view Invitation() {
  <section class="sheet">
    <h2 class="title" id="task" tabindex="-1">"Proofread a teacher’s draft"</h2>
    <p>"The commas are in already. Some may be wrong, and some may be missing."</p>
    <h3 class="eyebrow">"Pick up a draft about"</h3>
    <TopicChoice on.choose={state.start_draft(value)}/>
  </section>
}

// Nothing here asks for a ruling, so that nothing can give an error away.
view OpenDraft(draft: Proofreading) {
  <section class="open-draft">
    <header>
      <h2 class="title" id="task" tabindex="-1">"Is this ready to go home?"</h2>
      <p>"Tap a gap to put a comma in or take it out. Your changes show in blue."</p>
    </header>
    <DraftPaper plan={draft.plan()} date={draft.date}>
      <div>
        for at, revision in draft.revisions key at {
          <div class="line">
            <OpenSentence
              id="draft-{at}"
              attempt={revision.attempt}
              drafted={revision.drafted}
              on.toggle={state.toggle_in_draft(at, value)}
            />
          </div>
        }
      </div>
    </DraftPaper>
    <CheckBar then_focus="task" on.check={state.check_draft()}>
      "One check marks the whole letter. It may have no errors at all."
    </CheckBar>
  </section>
}

view CheckedDraft(desk: Desk, draft: Proofreading) {
  <div class="checked-draft">
    <section class="sheet">
      <p class="eyebrow">{draft.topic.label}</p>
      <h2 class="title" id="task" tabindex="-1">{summary(draft.tally(desk.style))}</h2>
      for at, revision in draft.revisions key at {
        <Findings revision={revision} style={desk.style}/>
      }
      for habit in draft.habits_shown(desk.notebook, desk.style) {
        <HabitCard habit={habit} trail={desk.notebook.trail(habit)} style={desk.style}/>
      }
    </section>
    <div class="fair-copy">
      <Paper
        plan={draft.plan()}
        date={draft.date}
        written={draft.fair_copy(desk.style)}
        style={desk.style}
      />
    </div>
    <section class="sheet">
      <h3 class="eyebrow">"Pick up the next draft about"</h3>
      <TopicChoice on.choose={state.start_draft(value)}/>
    </section>
  </div>
}

view Findings(revision: Revision, style: ListStyle) {
  live findings = revision.findings(style)

  if not @findings.is_empty() {
    <div class="findings">
      <MarkedSentence
        attempt={revision.attempt}
        style={style}
        only={@findings.map(finding => finding.ruling)}
      />
      <FindingNotes sentence={revision.attempt.sentence} findings={@findings} style={style}/>
    </div>
  }
}

fn summary(tally: Tally) -> Text {
  added: Text = if tally.added == 0 { "none" } else { "{tally.added}" }
  if tally.errors() == 0 { return "The draft had no errors, and you added {added}." }
  "You caught {tally.caught} of {tally.errors().with_noun("error", "errors")} and added {added}."
}
