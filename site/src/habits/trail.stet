// The evidence that has gathered for one habit.
import json { Json }
import ../grammar/marking { Attempt }
import ../grammar/pair { Contrast, contrast_at }
import ../grammar/sentence { Decision }
import ./habit { Habit, Sign }

// One slip is an accident and two may be chance, but three are a habit.
pub const full_strength = 3

pub type Standing = untested | clear | suspected | found | broken

// A sentence as the writer punctuated it, and the decision in it that the habit got wrong.
pub data Slip { attempt: Attempt, decision: Decision }

// A slip adds to the strength, and going against the habit takes from it. The habit is found when
// the strength is full, and stays found until it's back at zero.
pub type Trail {
  pub readonly strength: Int = 0,
  pub readonly is_found: Bool = false,
  was_found: Bool = false,
  pub readonly slip_count: Int = 0,
  pub readonly resisted_count: Int = 0,
  pub readonly latest_slips: List<Slip> = [],
}
  claim 0 <= @strength <= full_strength and @strength <= @slip_count
  // Nobody is told that she has a habit, or once had it, on fewer than three slips.
  claim if @was_found { @slip_count >= 3 }
  claim if @is_found { @was_found and @strength > 0 }
  claim if @strength == full_strength { @is_found }

pub Trail is Json

pub fn Trail.new() -> Trail { Trail {} }

pub fn Trail.add(edit self, sign: Sign, attempt: Attempt) {
  claim @follows(old self, sign, attempt)
  claim if sign is not :slipped(_) { @is_no_worse_than(old self) }

  // Only a right answer breaks a habit, and a habit that's broken is said to be.
  claim if old @is_found and not @is_found { sign == :resisted and @standing() == :broken }

  match sign {
    :slipped(decision) => {
      @slip_count += 1
      @strength = min(@strength + 1, full_strength)
      if @strength == full_strength {
        @is_found = true
        @was_found = true
      }

      @latest_slips.push(Slip { attempt, decision })
      if @latest_slips.size > full_strength { _ = @latest_slips.remove(0) }
    }
    :resisted => {
      @resisted_count += 1
      @strength = max(@strength - 1, 0)
      if @strength == 0 { @is_found = false }
    }
    // A different mistake casts doubt on a suspicion, but only right answers break a habit.
    :contradicted => if not @is_found { @strength = max(@strength - 1, 0) }
  }
}

// Whether this is the trail that came before, with just one more sign in it.
pub spec fn Trail.follows(self, before: Trail, sign: Sign, attempt: Attempt) -> Bool {
  spec marks = match sign {
    :slipped(_) => min(before.strength + 1, 3)
    :resisted => max(before.strength - 1, 0)
    :contradicted => if before.is_found { before.strength } else { max(before.strength - 1, 0) }
  }

  @strength == marks
    and @is_found == (marks == 3 or (before.is_found and marks > 0))
    and @was_found == (marks == 3 or before.was_found)
    and @resisted_count == before.resisted_count + (if sign == :resisted { 1 } else { 0 })
    and if sign is :slipped(decision) {
      @slip_count == before.slip_count + 1 and @latest_slips.last() == Slip { attempt, decision }
    } else {
      @slip_count == before.slip_count and @latest_slips == before.latest_slips
    }
}

pub spec fn Trail.is_no_worse_than(self, before: Trail) -> Bool {
  @slip_count == before.slip_count
    and @strength <= before.strength
    and (before.is_found or not @is_found)
    and @was_found == before.was_found
}

pub fn Trail.standing(self) -> Standing {
  claim (result == :found) == @is_found

  // It takes three slips to be more than a hunch, and one to be even that.
  claim if result is :found | :broken { @slip_count >= 3 }
  claim (result == :suspected) == (@strength > 0 and not @is_found)

  if @is_found { return :found }
  if @strength > 0 { return :suspected }
  if @was_found { return :broken }
  if @slip_count == 0 and @resisted_count == 0 { :untested } else { :clear }
}

// Pairs about a place where she doesn't slip would break the habit without teaching her anything.
pub fn Trail.pairs_to_offer(self, habit: Habit) -> Contrast {
  wanted = @latest_slips.filter_map(slip => contrast_at(slip.attempt.sentence, slip.decision))
  if wanted.has(habit.contrast) { habit.contrast } else { wanted.last() else habit.contrast }
}
