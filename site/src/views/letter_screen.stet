// The main screen, where a letter is punctuated one sentence at a time.
import ../drill/desk { Desk }
import ../grammar/marking { Attempt }
import ../navigation
import ../state
import ./controls { CheckBar, ResultBar }
import ./habit_card { HabitCard }
import ./notes { Anatomy, Notes }
import ./paper { Paper }
import ./sentences { MarkedSentence, OpenSentence }
import ./topic_choice { TopicChoice }

pub view LetterScreen(desk: Desk) {
  <div class="letter-screen">
    if desk.letter.current is some(attempt) {
      <SentenceCard desk={desk} attempt={attempt}/>
    } else {
      <LetterDone desk={desk}/>
    }
    <Paper
      plan={desk.letter.plan()}
      date={desk.letter.date}
      written={desk.letter.fair_copy(desk.style)}
      style={desk.style}
      next={if desk.letter.current is none { none } else { desk.letter.finished_count() }}
    />
  </div>
}

view SentenceCard(desk: Desk, attempt: Attempt) {
  live number = desk.letter.finished_count() + 1
  live total = desk.letter.plan().points.size

  <section class="sheet">
    <h2 class="eyebrow" id="task" tabindex="-1">
      "Letter {desk.letters_sent + 1} · Sentence {@number} of {@total}"
    </h2>
    if desk.letter.is_checked {
      <MarkedSentence attempt={attempt} style={desk.style}/>
      <ResultBar
        score={attempt.score(desk.style)}
        next={if @number == @total { "Finish the letter" } else { "Next sentence" }}
        on.next={state.next_sentence()}
      />
      for habit in desk.notebook.habits_shown_by(:written(attempt), desk.style) {
        <HabitCard habit={habit} trail={desk.notebook.trail(habit)} style={desk.style}/>
      }
      <Notes attempt={attempt} style={desk.style}/>
      <Anatomy sentence={attempt.sentence}/>
    } else {
      <OpenSentence id="gap" attempt={attempt} on.toggle={state.toggle_in_letter(value)}/>
      <CheckBar on.check={state.check_sentence()}>
        "Tap each gap that needs a comma. Some sentences need none."
      </CheckBar>
    }
  </section>
}

view LetterDone(desk: Desk) {
  score = desk.letter.score

  <section class="sheet">
    <p class="eyebrow">"Letter {desk.letters_sent + 1}"</p>
    <h2 class="title" id="task" tabindex="-1">"Ready to send"</h2>
    <p class="summary">"You got {score.right} of {score.total} decisions right."</p>
    <Findings desk={desk}/>
    <h3 class="eyebrow">"Write the next letter about"</h3>
    <TopicChoice on.choose={state.next_letter(value)}/>
  </section>
}

// One card is enough here. The rest are on the screen of habits.
view Findings(desk: Desk) {
  live habits = desk.notebook.habits_that_are(:found) + desk.notebook.habits_that_are(:suspected)

  if @habits.first() is some(habit) {
    <HabitCard
      habit={habit}
      trail={desk.notebook.trail(habit)}
      style={desk.style}
      shows_evidence={false}
    />
  }
  if @habits.size > 1 {
    <p class="more">
      <button class="link" on.click={navigation.go_to(:habits)}>
        "See {@habits.size - 1} more"
      </button>
    </p>
  }
}
