// How far the other patch has come from the player's, and which step made the difference.
import ./balance { moved_by_steps, seasons_join }
import ./garden { Garden }
import ./genes { Trait }
import ./habits { Habits }
import ./other { OtherPatch }
import ./reason { Reason }
import ./record { Record }
import ./seed { Step, step_count }
import ./shifts { furthest_step, level, moved, total_shift }

// How the named step was taken since the parting. Where that differed, `least` and `most` are the
// player's habits in the seasons with the lowest setting for it and the highest.
pub type Handling = luck | alike | differently(least: Habits, most: Habits, other: Habits)

pub data Named { step: Step, part: Int, handling: Handling }

// One trait's level in each patch, and each step's part of the difference.
pub data Gap { mine: Int, other: Int, parts: List<Int>, named: Named? }
  where parts.size == step_count

pub fn Gap.size(self) -> Int { @other - @mine }
pub fn Gap.part(self, step: Step) -> Int { @parts[Int(step)] }

// Compares the plants that came up in `season`.
pub fn Gap.of(mine: Garden, other: OtherPatch, season: Int, trait: Trait) -> Gap {
  require other.plan.parting <= season <= min(other.garden.records.size, mine.records.size)
  spec my_seasons = mine.records[other.plan.parting..season]
  spec its_seasons = other.garden.records[other.plan.parting..season]
  claim result.mine == level(mine.tally_after(season), trait)
    and result.other == level(other.garden.tally_after(season), trait)

  // A step's part is its shift in the other patch less its shift in mine, and they add up.
  claim every step: Step {
    result.part(step)
      == moved(its_seasons, Int(step), Int(step) + 1, trait)
        - moved(my_seasons, Int(step), Int(step) + 1, trait)
  }

  claim if other.is_beside(mine) { result.parts.sum() == result.other - result.mine }

  // No part is larger than the named one's, and a tie goes to the earlier step.
  claim (result.named is none) == every step: Step { result.part(step) == 0 }
  claim if result.named is some(named) {
    named.part == result.part(named.step) and every step: Step {
      result.part(step).abs() <= named.part.abs()
        and (if Int(step) < Int(named.step) { result.part(step).abs() < named.part.abs() })
    }
  }

  claim if result.named is some(named) {
    is_true_of(named.handling, my_seasons, other.plan.habits, named.step, trait)
  }

  (ours, its) =
    (mine.records[other.plan.parting..season], other.garden.records[other.plan.parting..season])
  parts = Step.all.map(step => total_shift(its, step, trait) - total_shift(ours, step, trait))
  named = furthest_step(step => parts[Int(step)]).map(step => Named {
    step,
    part: parts[Int(step)],
    handling: Handling.of(ours, other.plan.habits, step, trait),
  })

  // Each patch's shifts add up to its own change since the parting, where the two were level.
  prove parts.sum() == moved_by_steps(its_seasons, trait) - moved_by_steps(my_seasons, trait)
  proof seasons_join(mine, other.plan.parting, season, trait)
  proof seasons_join(other.garden, other.plan.parting, season, trait)
  prove if other.is_beside(mine) {
    other.garden.tally_after(other.plan.parting) == mine.tally_after(other.plan.parting)
  }

  Gap {
    mine: mine.tally_after(season).level(trait),
    other: other.garden.tally_after(season).level(trait),
    parts,
    named,
  }
}

fn Handling.of(seasons: [Record], other: Habits, step: Step, trait: Trait) -> Handling {
  claim is_true_of(result, seasons, other, step, trait)

  if not Reason.all.any(reason => reason.step == step and reason.trait == trait) { return :luck }
  mine = seasons.map(record => record.habits)
  if mine.all(habits => setting(habits, step) == setting(other, step)) { return :alike }
  least = mine.min_by(habits => setting(habits, step)) else panic("one season differs")
  most = mine.max_by(habits => setting(habits, step)) else panic("one season differs")
  :differently(least: least, most: most, other: other)
}

// The habit for one step, as a number that puts its settings in order. The scoop has only one.
fn setting(habits: Habits, step: Step) -> Int {
  match step {
    :timing => habits.day
    :gathering => Int(habits.tool)
    :swirling => habits.swirl
    :scooping => 0
    :sowing => habits.depth
  }
}

spec fn is_true_of(
  handling: Handling,
  seasons: [Record],
  habits: Habits,
  step: Step,
  trait: Trait,
) -> Bool {
  can_favor = any reason: Reason { reason.step == step and reason.trait == trait }
  is_alike = every record in seasons {
    is_no_more(record.habits, habits, step) and is_no_more(habits, record.habits, step)
  }

  match handling {
    :luck => not can_favor
    :alike => can_favor and is_alike
    :differently(least, most, other) => can_favor
      and not is_alike
      and other == habits
      and (any record in seasons { record.habits == least })
      and (any record in seasons { record.habits == most })
      and every record in seasons {
        is_no_more(least, record.habits, step) and is_no_more(record.habits, most, step)
      }
  }
}

spec fn is_no_more(a: Habits, b: Habits, step: Step) -> Bool {
  match step {
    :timing => a.day <= b.day
    :gathering => a.tool == :beat or b.tool == :cut
    :swirling => a.swirl <= b.swirl
    :scooping => true
    :sowing => a.depth <= b.depth
  }
}
