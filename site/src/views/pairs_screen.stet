// Pairs of nearly identical sentences: a menu of them, a round, and how the round went.
import ../drill/desk { Desk }
import ../drill/round { Position, Round, Twins }
import ../grammar/pair { Contrast }
import ../grammar/role { ListStyle }
import ../habits/habit { Habit }
import ../habits/notebook { Notebook }
import ../navigation
import ../state
import ./controls { CheckBar, ResultBar }
import ./habit_card { HabitCard }
import ./notes { Notes }
import ./sentences { MarkedSentence, OpenSentence }

pub view PairsScreen(desk: Desk) {
  if desk.round is some(round) {
    if round.current() is some(twins) {
      <PairCard round={round} twins={twins} style={desk.style}/>
    } else {
      <RoundDone round={round} notebook={desk.notebook} style={desk.style}/>
    }
  } else {
    <Menu notebook={desk.notebook}/>
  }
}

view Menu(notebook: Notebook) {
  live suggested =
    notebook.habits_that_are(:found).map(habit => notebook.trail(habit).pairs_to_offer(habit))

  <div class="intro">
    <h2 class="title" id="task" tabindex="-1">"Spot the difference"</h2>
    <p>
      "Two sentences look nearly the same, but only one needs the mark. Each round has three pairs."
    </p>
  </div>
  <div class="menu">
    for contrast in Contrast.all {
      <button
        class="plain choice"
        aria-label={contrast.title}
        on.click={navigation.practice(contrast)}
      >
        <b>{contrast.title}</b>
        <span>{contrast.question}</span>
        if @suggested.has(contrast) {
          <small class="suggested">"For one of your habits"</small>
        }
      </button>
    }
  </div>
}

view PairCard(round: Round, twins: Twins, style: ListStyle) {
  live number = round.results.size + 1

  <section class="sheet round">
    <header>
      <h2 class="eyebrow" id="task" tabindex="-1">
        "{round.contrast.title} · Pair {@number} of {round.pairs.size}"
      </h2>
      <button class="link" on.click={show_menu()}>"Other pairs"</button>
    </header>
    <p class="question">{round.contrast.question}</p>
    for position in Position.all {
      <div class="twin">
        if round.is_checked {
          <MarkedSentence attempt={twins.at(position)} style={style}/>
          <Notes attempt={twins.at(position)} style={style}/>
        } else {
          <OpenSentence
            id={if position == :top { "top" } else { "bottom" }}
            attempt={twins.at(position)}
            on.toggle={state.toggle_in_pair(position, value)}
          />
        }
      </div>
    }
    if round.is_checked {
      <ResultBar
        score={twins.top.score(style).plus(twins.bottom.score(style))}
        next={if @number == round.pairs.size { "Finish the round" } else { "Next pair" }}
        on.next={state.next_pair()}
      />
    } else {
      <CheckBar on.check={state.check_pair()}>
        "Only one of the two needs any commas. Tap them in."
      </CheckBar>
    }
  </section>
}

view RoundDone(round: Round, notebook: Notebook, style: ListStyle) {
  <section class="sheet round">
    <p class="eyebrow">{round.contrast.title}</p>
    <h2 class="title" id="task" tabindex="-1">
      "You got {round.results.count(is_right => is_right)} of {round.pairs.size} pairs right."
    </h2>
    for habit in Habit.all if round.has_trap_for(habit, style) {
      trail = notebook.trail(habit)
      if trail.standing() is :found | :suspected | :broken {
        <HabitCard
          habit={habit}
          trail={trail}
          style={style}
          shows_evidence={false}
          offers_pairs={false}
        />
      }
    }
    <div class="row">
      <button
        class="primary"
        on.click={
          state.end_round()
          navigation.go_to(:letter)
        }
      >
        "Back to the letter"
      </button>
      <button on.click={navigation.practice(round.contrast)}>"Three more"</button>
      <button on.click={show_menu()}>"Other pairs"</button>
    </div>
  </section>
}

fn show_menu() {
  state.end_round()
  navigation.go_to(:pairs)
}
