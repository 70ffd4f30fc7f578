// The evidence that has gathered for one habit.
import json { Json }
import ../grammar/kind { Kind, kind_of }
import ../grammar/marking { Attempt }
import ../grammar/pair { Contrast, contrast_at }
import ../grammar/sentence { Decision }
import ./habit { Habit, Sign }

// One slip is an accident and two may be chance, but three are a habit.
pub const full_strength = 3

pub type Standing = untested | clear | suspected | found | broken

// A sentence as the writer punctuated it, and the decision in it that the habit got wrong.
pub data Slip { attempt: Attempt, decision: Decision }

// A slip adds a mark, and a right answer at the same kind of place takes one away. The habit is
// found at three marks, and stays found until it has none. It has more than three only if she has
// slipped at more than three kinds of place.
pub type Trail {
  // The oldest is first.
  pub readonly marks: List<Kind> = [],
  pub readonly is_found: Bool = false,
  was_found: Bool = false,
  pub readonly slip_count: Int = 0,
  pub readonly resisted_count: Int = 0,
  pub readonly latest_slips: List<Slip> = [],
}
  claim @marks.size <= @slip_count
  // Nobody is told that she has a habit, or once had it, on fewer than three slips.
  claim if @was_found { @slip_count >= 3 }
  claim if @is_found { @was_found and @marks.size > 0 }
  claim if @marks.size >= full_strength { @is_found }

pub Trail is Json {
  version = 2

  fn upgrade(take old: TrailV1) -> Trail {
    marked = old.latest_slips[old.latest_slips.size - old.strength..]
    Trail {
      marks: marked.map(slip => kind_of(slip.attempt.sentence, slip.decision)),
      is_found: old.is_found,
      was_found: old.was_found,
      slip_count: old.slip_count,
      resisted_count: old.resisted_count,
      latest_slips: old.latest_slips,
    }
  }
}

// A trail as it was saved when its marks were only counted.
type TrailV1 {
  strength: Int = 0,
  is_found: Bool = false,
  was_found: Bool = false,
  slip_count: Int = 0,
  resisted_count: Int = 0,
  latest_slips: List<Slip> = [],
}
  // Each mark came with a slip, and the last three slips were always kept.
  where 0 <= strength <= latest_slips.size
  claim 0 <= @strength <= full_strength and @strength <= @slip_count
  claim if @was_found { @slip_count >= 3 }
  claim if @is_found { @was_found and @strength > 0 }
  claim if @strength == full_strength { @is_found }

pub TrailV1 is Json

pub fn Trail.new() -> Trail { Trail {} }

pub fn Trail.add_all(edit self, signs: [Sign], attempt: Attempt) {
  claim @follows_all(old self, signs, attempt)
  claim if not signs.any(sign => sign is :slipped(_)) { @is_no_worse_than(old self) }
  claim if not signs.any(sign => sign is :resisted(_)) { @marks.size >= old @marks.size }
  claim @slip_count >= old @slip_count and @resisted_count >= old @resisted_count

  // A kind of place keeps its last mark until she gets that kind right.
  claim every kind: Kind {
    if (old @marks.has(kind)
          or signs.any(
            sign => sign is :slipped(decision) and kind_of(attempt.sentence, decision) == kind
          ))
        and not signs.any(
          sign => sign is :resisted(decision) and kind_of(attempt.sentence, decision) == kind
        ) {
      @marks.has(kind)
    }
  }

  for sign in signs { @add(sign, attempt) }
}

// Whether this is the trail that came before, with each of these signs in it once, in order.
pub spec fn Trail.follows_all(self, before: Trail, signs: [Sign], attempt: Attempt) -> Bool {
  last = signs.last() else return self == before
  any halfway: Trail {
    halfway.follows_all(before, signs[..signs.size - 1], attempt)
      and @follows(halfway, last, attempt)
  }
}

fn Trail.add(edit self, sign: Sign, attempt: Attempt) {
  claim @follows(old self, sign, attempt)
  claim if sign is not :slipped(_) { @is_no_worse_than(old self) }

  // Only a right answer at its last mark breaks a habit, and a habit that's broken is said to be.
  claim if old @is_found and not @is_found {
    sign is :resisted(decision)
      and old @marks == [kind_of(attempt.sentence, decision)]
      and @standing() == :broken
  }

  match sign {
    :slipped(decision) => {
      @slip_count += 1
      add_mark(edit @marks, kind_of(attempt.sentence, decision))
      if @marks.size >= full_strength {
        @is_found = true
        @was_found = true
      }

      @latest_slips.push(Slip { attempt, decision })
      if @latest_slips.size > full_strength { _ = @latest_slips.remove(0) }
    }
    :resisted(decision) => {
      @resisted_count += 1
      if @marks.find(kind_of(attempt.sentence, decision)) is some(at) { _ = @marks.remove(at) }
      if @marks.is_empty() { @is_found = false }
    }
  }
}

// Past full strength, the oldest mark that has a later one of its kind makes way.
fn add_mark(edit marks: List<Kind>, kind: Kind) {
  claim has_new_mark(marks, old marks, kind)
  claim every mark in old marks { marks.has(mark) }

  marks.push(kind)
  if marks.size <= full_strength { return }
  for at in 0..marks.size {
    invariant every older in 0..at { not marks[older + 1..].has(marks[older]) }

    if marks[at + 1..].has(marks[at]) {
      _ = marks.remove(at)
      return
    }
  }
}

// Whether this is the trail that came before, with just one more sign in it.
spec fn Trail.follows(self, before: Trail, sign: Sign, attempt: Attempt) -> Bool {
  spec earlier = before.marks
  spec has_right_marks = match sign {
    :slipped(decision) => has_new_mark(@marks, earlier, kind_of(attempt.sentence, decision))
    :resisted(decision) => match earlier.find(kind_of(attempt.sentence, decision)) {
      some(oldest) => @marks == earlier[..oldest] + earlier[oldest + 1..]
      none => @marks == earlier
    }
  }

  has_right_marks
    and @is_found == (@marks.size >= 3 or (before.is_found and @marks.size > 0))
    and @was_found == (@marks.size >= 3 or before.was_found)
    and @resisted_count == before.resisted_count + (if sign is :resisted(_) { 1 } else { 0 })
    and if sign is :slipped(decision) {
      @slip_count == before.slip_count + 1 and @latest_slips.last() == Slip { attempt, decision }
    } else {
      @slip_count == before.slip_count and @latest_slips == before.latest_slips
    }
}

// At three marks or more, the new one replaces the oldest whose kind would still have one, counting
// the new mark. If there's no such mark, it's simply added.
spec fn has_new_mark(marks: [Kind], earlier: [Kind], kind: Kind) -> Bool {
  if earlier.size < 3 or not any at in 0..earlier.size { is_spare(earlier, at, kind) } {
    return marks == earlier + [kind]
  }

  any oldest in 0..earlier.size {
    is_spare(earlier, oldest, kind)
      and marks == earlier[..oldest] + earlier[oldest + 1..] + [kind]
      and every older in 0..oldest { not is_spare(earlier, older, kind) }
  }
}

spec fn is_spare(marks: [Kind], at: Int, new: Kind) -> Bool {
  marks[at] == new or any other in 0..marks.size { other != at and marks[other] == marks[at] }
}

pub spec fn Trail.is_no_worse_than(self, before: Trail) -> Bool {
  @slip_count == before.slip_count
    and @marks.size <= before.marks.size
    and (before.is_found or not @is_found)
    and @was_found == before.was_found
}

pub fn Trail.standing(self) -> Standing {
  claim (result == :found) == @is_found

  // It takes three slips to be more than a hunch, and one to be even that.
  claim if result is :found | :broken { @slip_count >= 3 }
  claim (result == :suspected) == (@marks.size > 0 and not @is_found)

  if @is_found { return :found }
  if @marks.size > 0 { return :suspected }
  if @was_found { return :broken }
  if @slip_count == 0 and @resisted_count == 0 { :untested } else { :clear }
}

// Pairs about a place where she doesn't slip would teach her nothing, and clear no mark.
pub fn Trail.pairs_to_offer(self, habit: Habit) -> Contrast {
  claim if @marks.any(mark => contrast_at(mark) is not none) {
    @marks.any(mark => contrast_at(mark) == result)
  }

  wanted = @marks.filter_map(contrast_at)
  if wanted.has(habit.contrast) { habit.contrast } else { wanted.last() else habit.contrast }
}
