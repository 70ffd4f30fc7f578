// All that the page has worked out about the writer's private rules.
import ../drill/desk { Desk }
import ../habits/habit { Habit }
import ../habits/trail { Standing }
import ./habit_card { HabitCard }

pub view HabitsScreen(desk: Desk) {
  live notable = [Standing.found, Standing.suspected, Standing.broken].flat_map(
    standing => desk.notebook.habits_that_are(standing)
  )

  <div class="intro">
    <h2 class="title" id="task" tabindex="-1">"Your private rules"</h2>
    <p>
      "Each mistake that fits a rule gives it a mark, and going against the rule in the same kind "
      "of place takes that mark away. Three marks make it a habit."
    </p>
  </div>
  if @notable.is_empty() {
    <p class="nothing">
      "Nothing stands out so far. Keep writing letters, and any pattern in your commas will turn up here."
    </p>
  } else {
    <div class="cards">
      for habit in @notable {
        <HabitCard habit={habit} trail={desk.notebook.trail(habit)} style={desk.style}/>
      }
    </div>
  }
  <div class="others">
    <RuleList
      id="clear"
      title="Habits that you don’t seem to have"
      habits={desk.notebook.habits_that_are(:clear)}
    />
    <RuleList
      id="untested"
      title="Habits that haven’t been tested yet"
      habits={desk.notebook.habits_that_are(:untested)}
    />
  </div>
}

view RuleList(id: HtmlName, title: Str, habits: [Habit]) {
  if not habits.is_empty() {
    <section id={id} class="sheet">
      <h3 class="eyebrow">{title}</h3>
      <ul>
        for habit in habits { <li>{habit.rule}</li> }
      </ul>
    </section>
  }
}
