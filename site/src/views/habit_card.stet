// One of the writer's private rules, with the evidence for it.
import icons { Icon }
import ../grammar/kind { Kind }
import ../grammar/pair { contrast_at }
import ../grammar/role { ListStyle }
import ../habits/habit { Habit }
import ../habits/trail { Standing, Trail, full_strength }
import ../navigation
import ./quotes { QuotedSlip }

pub view HabitCard(
  habit: Habit,
  trail: Trail,
  style: ListStyle,
  shows_evidence: Bool = true,
  offers_pairs: Bool = true,
) {
  standing = trail.standing()

  <article class="habit is-{standing.name}">
    <header>
      <p class="eyebrow">
        <Icon name={if standing == :broken { icons.circle_check } else { icons.search }}/>
        {caption(standing)}
      </p>
      <Meter strength={min(trail.marks.size, full_strength)}/>
    </header>
    <h3>{habit.rule}</h3>
    <p class="tally">{tally(trail)}</p>
    if not trail.marks.is_empty() { <Marks marks={trail.marks}/> }
    if shows_evidence and standing != :broken {
      <ul class="evidence">
        for at, slip in trail.latest_slips key at {
          <li><QuotedSlip slip={slip} style={style}/></li>
        }
      </ul>
    }
    <footer>
      <p class="better"><b>"A better rule: "</b>{habit.better_rule(trail.marks, style)}</p>
      if offers_pairs and standing != :broken {
        <button on.click={navigation.practice(trail.pairs_to_offer(habit), marks: trail.marks)}>
          "Try three pairs"
        </button>
      }
    </footer>
  </article>
}

view Meter(strength: Int) {
  <span class="meter" role="img" aria-label="Strength {strength} of {full_strength}">
    for step in 1..=full_strength { <span class.filled={step <= strength}></span> }
  </span>
}

view Marks(marks: [Kind]) {
  <ul class="marks" aria-label="Where it has marks">
    for at, kind in marks key at {
      if marks.find(kind) != at { continue }
      count = marks.count(mark => mark == kind)
      <li>
        "{kind.label()}: "
        <b>{count.with_noun("mark", "marks")}</b>
        if contrast_at(kind) is none { " (comes up only in letters)" }
      </li>
    }
  </ul>
}

table caption(standing: Standing) -> Str {
  :found              => "Your private rule"
  :suspected          => "Only a hunch so far"
  :broken             => "A rule you’ve given up"
  :clear or :untested => "No sign of this rule"
}

fn tally(trail: Trail) -> Text {
  slips = "It has led you astray {times(trail.slip_count)}."
  if not trail.is_found { return slips }
  "{slips} To break it, go against it once for each mark, in the same kind of place."
}

fn times(count: Int) -> Text {
  match count {
    1 => "once"
    2 => "twice"
    else => "{count} times"
  }
}
