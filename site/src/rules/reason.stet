// The ways in which a step can favor a trait, and the proof that they're just the ways that it
// does.
import ./genes { Trait }
import ./habits { Habits }
import ./seed { End, Seed, Step }

// Losing seeds to `loss` tends to raise `trait`, or to lower it.
pub table Reason   | step: Step | loss: End  | trait: Trait | is_rise: Bool {
  loose_fell       | :timing    | :shed      | :grip        | true
  early_fell       | :timing    | :shed      | :lateness    | true
  late_was_green   | :timing    | :green     | :lateness    | false
  loose_spilled    | :gathering | :spilled   | :grip        | true
  tight_clung      | :gathering | :clung     | :grip        | false
  light_blew       | :swirling  | :blown     | :plumpness   | true
  bristly_blew     | :swirling  | :blown     | :bristles    | false
  plump_pecked     | :sowing    | :pecked    | :plumpness   | false
  smooth_pecked    | :sowing    | :pecked    | :bristles    | true
  thin_coat_pecked | :sowing    | :pecked    | :coat        | true
  thick_coat_slept | :sowing    | :asleep    | :coat        | false
  small_smothered  | :sowing    | :smothered | :plumpness   | true
}

spec fn differ_only_in(a: Seed, b: Seed, trait: Trait) -> Bool {
  a.luck == b.luck and every other: Trait {
    (a.genes.score(other) == b.genes.score(other)) == (other != trait)
  }
}

// A loss never takes the seed that its reason favors, and spares the other.
pub proof fn every_reason_is_true(reason: Reason, favored: Seed, other: Seed, habits: Habits) {
  require differ_only_in(favored, other, reason.trait)
  require (favored.genes.score(reason.trait) > other.genes.score(reason.trait)) == reason.is_rise
  claim reason.loss.steps_survived == Int(reason.step)
  claim if favored.lost_to(reason.step, habits) == reason.loss {
    other.lost_to(reason.step, habits) == reason.loss
  }
}

// `every_reason_is_true` compares seeds that differ in just one trait. This adds that the gathering
// goes by grip however else they differ, and that the swirling's two reasons hold together.
pub proof fn tool_and_wind_favor_any_seed(a: Seed, b: Seed, habits: Habits) {
  require a.luck == b.luck

  spec holds_better = a.genes.score(:grip) >= b.genes.score(:grip)
  spec is_plumper = a.genes.score(:plumpness) >= b.genes.score(:plumpness)
  spec is_smoother = a.genes.score(:bristles) <= b.genes.score(:bristles)

  claim if holds_better and b.lost_to_gathering(:cut) is none { a.lost_to_gathering(:cut) is none }
  claim if holds_better and a.lost_to_gathering(:beat) is none {
    b.lost_to_gathering(:beat) is none
  }

  claim if is_plumper and is_smoother and a.is_blown_by(habits.swirl) {
    b.is_blown_by(habits.swirl)
  }
}

// If one trait decides which of two seeds a step keeps, the table has the reason for it. So a
// step has no liking that could be passed off as luck.
pub proof fn no_reason_is_missing(
  step: Step,
  trait: Trait,
  kept: Seed,
  lost: Seed,
  habits: Habits,
) {
  require differ_only_in(kept, lost, trait) and kept.lost_to(step, habits) is none
  claim if lost.lost_to(step, habits) is some(loss) {
    any reason: Reason {
      reason.step == step
        and reason.loss == loss
        and reason.trait == trait
        and reason.is_rise == (kept.genes.score(trait) > lost.genes.score(trait))
    }
  }
}
