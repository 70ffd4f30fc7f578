// A round of pairs that all turn on the same contrast.
import json { Json }
import random
import time { Date }
import ../grammar/kind { Kind }
import ../grammar/marking { Attempt }
import ../grammar/pair { Contrast, Pair }
import ../grammar/role { ListStyle }
import ../grammar/sentence { Gap }
import ../habits/habit { Habit }
import ../phrasebook/chance { pick }
import ../phrasebook/topic { Topic }

// Where one sentence of a pair is shown.
pub type Position = top | bottom

// A pair as the writer sees it, in either order.
pub type Twins { pub readonly top: Attempt, pub readonly bottom: Attempt }
  // Exactly one of the two needs a comma, whatever the office's style.
  claim every style in ListStyle.all {
    @top.sentence.needs_comma(style) != @bottom.sentence.needs_comma(style)
  }

pub Twins is Json

fn Twins.new(pair: Pair, needs_comma: Position) -> Twins {
  (with_comma, without) =
    (Attempt { sentence: pair.with_comma }, Attempt { sentence: pair.without })
  match needs_comma {
    :top => Twins { top: with_comma, bottom: without }
    :bottom => Twins { top: without, bottom: with_comma }
  }
}

pub fn Twins.at(self, position: Position) -> read Attempt {
  if position == :top { @top } else { @bottom }
}

pub fn Twins.is_right(self, style: ListStyle) -> Bool {
  claim result == (@top.is_punctuated_well(style) and @bottom.is_punctuated_well(style))

  @top.is_right(style) and @bottom.is_right(style)
}

fn Twins.is_built_like(self, pair: Pair) -> Bool {
  Position.all.any(position => @at(position).sentence.is_built_like(pair.with_comma))
}

fn Twins.toggle(edit self, position: Position, gap: Gap) {
  if position == :top { @top.toggle(gap) } else { @bottom.toggle(gap) }
}

pub type Round {
  pub readonly contrast: Contrast,
  pub readonly pairs: List<Twins>,
  // Whether each finished pair was right.
  pub readonly results: List<Bool> = [],
  pub readonly is_checked: Bool = false,
}

pub Round is Json

// Takes one pair from each topic, so that no two are alike. It keeps to the kinds of place in
// `marks` if it can. Otherwise it uses each pattern before it repeats one, so that a round of dates
// has both a weekday and a year.
pub fn Round.new(contrast: Contrast, seed: Int, today: Date, marks: [Kind] = []) -> Round {
  var rng = random.new(seed), pairs = List<Twins>()
  for topic in rng.sample(Topic.all, Topic.all.size) {
    var choices = topic.plan(seed, today).pairs().filter(pair => pair.contrast == contrast)
    if choices.any(pair => pair.has_any_of(marks)) {
      choices.retain(pair => pair.has_any_of(marks))
    }

    unused = choices.filter(pair => not pairs.any(twins => twins.is_built_like(pair)))
    pair = pick(edit rng, if unused.is_empty() { choices } else { unused })
    pairs.push(Twins(pair, pick(edit rng, Position.all)))
  }

  Round { contrast, pairs }
}

pub fn Round.has_trap_for(self, habit: Habit, style: ListStyle) -> Bool {
  @pairs.any(
    twins => Position.all.any(position => habit.has_trap_in(twins.at(position).sentence, style))
  )
}

// Returns none once the round is over.
pub fn Round.current(self) -> Twins? { @pairs.get(@results.size) }

pub fn Round.toggle(edit self, position: Position, gap: Gap) {
  claim if old @is_checked { identical(self, old self) }
  claim identical(self, Round { ..old self, pairs: @pairs })

  if not @is_checked and edit @pairs.get(@results.size) is some(twins) {
    twins.toggle(position, gap)
  }
}

// Returns the pair that was handed in. A pair can be handed in only once.
pub fn Round.check(edit self) -> Twins? {
  claim result == if old @is_checked { none } else { (old self).current() }
  claim identical(self, Round { ..old self, is_checked: old @is_checked or result is not none })

  if @is_checked { return none }
  twins = try @current()
  @is_checked = true
  twins
}

// Moves on from a pair that has been checked.
pub fn Round.advance(edit self, style: ListStyle) {
  claim @is_advanced_from(old self, style)

  if @is_checked and @current() is some(twins) { @results.push(twins.is_right(style)) }
  @is_checked = false
}

// Whether the only change is that the pair that was waiting has its result, marked in this style.
pub spec fn Round.is_advanced_from(self, before: Round, style: ListStyle) -> Bool {
  if @is_checked or @contrast != before.contrast or @pairs != before.pairs { return false }
  if before.is_checked and before.current() is some(twins) {
    @results
      == before.results
        + [twins.top.is_punctuated_well(style) and twins.bottom.is_punctuated_well(style)]
  } else {
    @results == before.results
  }
}
