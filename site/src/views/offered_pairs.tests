// A habit can go wrong in several kinds of place, and a writer may slip in only one of them.
import test_tabs { BrowserTab, css }
import ../drill/round { Round }
import ../drill/writers { Spot, spot_of }
import ../driver { answer_pair_well, move_on, open_at, stored_desk }
import ../grammar/marking { Attempt }
import ../grammar/pair { Contrast }
import ../grammar/role { Role }
import ../grammar/sentence { Sentence }
import ../habits/habit { Habit }
import ../habits/notebook { Notebook }
import ../phrasebook/topic { Topic }
import ../samples { today }

fn spots_in(sentences: [Sentence]) -> List<Spot> {
  sentences.flat_map(sentence => sentence.decisions().map(decision => spot_of(sentence, decision)))
}

fn sentences_of(round: Round) -> List<Sentence> {
  round.pairs.flat_map(twins => [twins.top.sentence, twins.bottom.sentence])
}

fn paired_sentences(contrast: Contrast) -> List<Sentence> {
  Topic.all
    .flat_map(topic => topic.plan(0, today).pairs())
    .filter(pair => pair.contrast == contrast)
    .flat_map(pair => [pair.with_comma, pair.without])
}

data Mistake { habit: Habit, spot: Spot, attempt: Attempt }

// One example of each habit, in each kind of place that it gets wrong and that some pair has.
fn mistakes() -> List<Mistake> {
  var found = List<Mistake>()
  for sentence in Contrast.all.flat_map(paired_sentences) {
    for decision in sentence.decisions() {
      spot = spot_of(sentence, decision)
      for habit in Habit.all.filter(habit => habit.is_trap(sentence, decision, :serial_comma)) {
        if found.any(other => other.habit == habit and other.spot == spot) { continue }
        var commas = sentence.required_commas(:serial_comma).filter(gap => not decision.covers(gap))
        if habit.predicts(sentence, decision, :serial_comma) != :no_comma {
          commas.push(decision.gap)
        }

        found.push(Mistake { habit, spot, attempt: Attempt { sentence, commas } })
      }
    }
  }

  found
}

fn open_after_three(mistake: Mistake) -> BrowserTab {
  var notebook = Notebook()
  for _ in 0..3 { notebook.record(:written(mistake.attempt), :serial_comma) }
  open_at(mistake.attempt.sentence, notebook: notebook)
}

test "the pairs that she's offered have the kind of place where she slipped" with test_tabs {
  set_time_limit(120s)
  all = mistakes()
  mistake = all[each(0..all.size)]
  tab = open_after_three(mistake)
  tab.click("Pairs")
  suggested = tab.texts(css("button:has(.suggested) b"))
  tab.click("My habits 1")
  tab.click("Try three pairs")
  round = stored_desk(tab).round else panic("no round was started")
  for twins in round.pairs {
    expect spots_in([twins.top.sentence, twins.bottom.sentence]).has(mistake.spot)
  }

  expect suggested == [round.contrast.title]

  // The round's last screen says where the habit now stands.
  for _ in 0..3 {
    answer_pair_well(tab)
    move_on(tab)
  }

  expect tab.texts(css(".habit h3")) == [mistake.habit.rule]
  expect tab.texts(css(".habit .eyebrow")) == ["A rule you’ve given up"]
}

// What a better rule has to say, if it's to mend a slip at this kind of place.
table advice(habit: Habit, role: Role) -> Str? {
  :unclosed_pair     | _                                  => "close it"
  :comma_before_that | _                                  => "no comma goes before it"
  _                  | :joined_clauses or :shared_subject => "a subject of its own"
  _                  | :two_things                        => "two things"
  _                  | :opening_clause                    => "when it comes first"
  _                  | :closing_clause                    => "when it comes last"
  _                  | :long_subject                      => "However long the subject"
  _                  | :extra_detail or :extra_name       => "Set off what’s extra"
  _                  | :essential_detail                  => "leave the commas out"
  _                  | :essential_name                    => "Set off a name only"
  _                  | :last_item                         => "Your office writes"
  _                  | :before_list                       => "never before the first"
  _                  | :weekday                           => "follows the weekday"
  _                  | :year                              => "around the year"
  _                  | _                                  => none
}

test "a card speaks to her mistake, and doesn't deny a comma that she does write" with test_tabs {
  set_time_limit(120s)
  all = mistakes()
  mistake = all[each(0..all.size)]
  tab = open_after_three(mistake)
  tab.click("My habits 1")
  words = advice(mistake.habit, mistake.spot.role) else panic("this mistake needs a row of advice")
  expect tab.has_text(css(".better"), words)

  // She can have this habit and still put in every comma that it has nothing to say about.
  heading = tab.texts(css(".habit h3"))[0]
  for sentence in Contrast.all.flat_map(paired_sentences) {
    for gap in sentence.required_commas(:serial_comma) {
      decision = sentence.decision_at(gap)
      if mistake.habit.is_trap(sentence, decision, :serial_comma) { continue }
      if decision.role == :last_item and heading.starts_with("Lists aside") { continue }
      expect not heading.contains("never put a comma before “{sentence.word_after(gap)}.”")
    }
  }
}

test "every round from the menu has each kind of place that its pairs can have" {
  contrast = Contrast.all[each(0..Contrast.all.size)]
  wanted = spots_in(paired_sentences(contrast)).filter(spot => not spot.role.is_routine())
  for seed in 0..20 {
    spots = spots_in(sentences_of(Round(contrast, seed, today)))
    expect wanted.first_where(spot => not spots.has(spot)) is none
  }
}
