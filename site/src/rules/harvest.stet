// Takes a whole crop through a season's steps.
import random { Rng }
import ./genes { Genes, Trait, genes_per_trait, seeds_per_head }
import ./habits { Habits }
import ./seed { End, Fate, Luck, Seed, Step, step_count }

// This many seeds are kept from the clean heap to sow, and the household eats the rest.
pub const scoop_size = 120

pub data Outcome { seed: Seed, end: End }

// A crop has its plants' genes and no others, in just the same proportions.
pub spec fn is_crop_of(crop: [Seed], plants: [Genes]) -> Bool {
  crop.size == plants.size * seeds_per_head
    and every trait: Trait {
      crop.sum(seed => seed.genes.score(trait))
        == plants.sum(plant => plant.score(trait)) * seeds_per_head
    }
    and every trait: Trait {
      every gene in 0..genes_per_trait {
        crop.count(seed => seed.genes.has(trait, gene))
          == plants.count(plant => plant.has(trait, gene)) * seeds_per_head
      }
    }
}

// The seeds that these plants bear, shuffled, so that those on top of the heap are a blind sample.
pub fn grow_crop(plants: [Genes], edit rng: Rng) -> List<Seed> {
  claim is_crop_of(result, plants)

  inherited = genes.set_seed(plants, edit rng)
  var crop = List<Seed>()
  for place, each in inherited {
    invariant crop.map(seed => seed.genes) == inherited[..place]

    crop.push(Seed { genes: each, luck: Luck.roll(edit rng), place })
  }

  prove every trait: Trait {
    every gene in 0..genes_per_trait {
      crop.count(seed => seed.genes.has(trait, gene))
        == inherited.count(each => each.has(trait, gene))
    }
  }

  rng.shuffle(edit crop)
  crop
}

pub fn handle(crop: [Seed], habits: Habits) -> List<Outcome> {
  // Every seed has exactly one outcome, and handling doesn't alter it.
  claim result.size == crop.size
  claim every i, outcome in result { outcome.seed == crop[i] }

  // A seed gets past a step just when it got past those before it, and this one spared it.
  claim every outcome in result {
    got_past(outcome, :timing) == (outcome.seed.lost_to_timing(habits.day) is none)
      and got_past(outcome, :gathering)
        == (got_past(outcome, :timing) and outcome.seed.lost_to_gathering(habits.tool) is none)
      and got_past(outcome, :swirling)
        == (got_past(outcome, :gathering) and not outcome.seed.is_blown_by(habits.swirl))
      and got_past(outcome, :sowing)
        == (got_past(outcome, :scooping) and outcome.seed.lost_to_sowing(habits.depth) is none)
  }

  // The scoop takes the first 120 seeds in the heap, whatever their genes.
  claim every i, outcome in result {
    got_past(outcome, :scooping)
      == (got_past(outcome, :swirling)
        and crop[..i].count(seed => seed.lost_before_heap(habits) is none) < 120)
  }

  // A seed's end is the loss that it met at the step which stopped it.
  claim every outcome in result {
    every step: Step {
      if outcome.end.steps_survived == Int(step) {
        outcome.end == (outcome.seed.lost_to(step, habits) else :supper)
      }
    }
  }

  // Each seed has the fate that goes with what befell it.
  claim every outcome in result { outcome.end.fate == fate_of(outcome, habits) }

  // A seed that comes up has survived every step.
  claim every outcome in result {
    if outcome.end == :sprouted { survives(outcome.seed, habits) }
  }

  claim result.count(outcome => outcome.end == :sprouted) <= scoop_size

  var outcomes = List<Outcome>(), heap_size = 0
  for at, seed in crop {
    invariant heap_size == crop[..at].count(other => other.lost_before_heap(habits) is none)
    invariant outcomes.count(outcome => outcome.end == :sprouted) <= min(heap_size, scoop_size)

    loss = seed.lost_before_heap(habits)
    end = loss else end_from_heap(seed, habits, heap_size)
    if loss is none { heap_size += 1 }
    outcomes.push(Outcome { seed, end })
  }

  outcomes
}

fn end_from_heap(seed: Seed, habits: Habits, seeds_above: Int) -> End {
  if seeds_above >= scoop_size { return :supper }
  seed.lost_to_sowing(habits.depth) else :sprouted
}

spec fn got_past(outcome: Outcome, step: Step) -> Bool { outcome.end.steps_survived > Int(step) }

// Follows the seed's own story, and not the table of ends.
spec fn fate_of(outcome: Outcome, habits: Habits) -> Fate {
  seed = outcome.seed

  // Birds eat what's left on the stalk, whether it was green or clung on under the stick.
  if habits.day < seed.ripe_day() { return :eaten }
  if seed.is_shed_by(habits.day) { return :dropped }
  if not got_past(outcome, :gathering) {
    return if habits.tool == :beat { :eaten } else { :dropped }
  }

  if seed.is_blown_by(habits.swirl) { return :blown_away }
  if not got_past(outcome, :scooping) or seed.is_pecked_at(habits.depth) { :eaten } else { :sown }
}

pub spec fn survives(seed: Seed, habits: Habits) -> Bool {
  seed.lost_to_timing(habits.day) is none
    and seed.lost_to_gathering(habits.tool) is none
    and not seed.is_blown_by(habits.swirl)
    and seed.lost_to_sowing(habits.depth) is none
}

// The genes of the seeds that are left after this many steps.
pub fn survivors(outcomes: [Outcome], steps: Int) -> List<Genes> {
  claim every step: Step {
    if steps == Int(step) + 1 {
      result == outcomes.filter(each => got_past(each, step)).map(each => each.seed.genes)
    }
  }

  claim if steps == 0 { result == outcomes.map(outcome => outcome.seed.genes) }
  claim if steps == step_count {
    result == outcomes.filter(each => each.end == :sprouted).map(each => each.seed.genes)
      and result.size == outcomes.count(each => each.end == :sprouted)
  }

  outcomes.filter(outcome => outcome.end.steps_survived >= steps).map(outcome => outcome.seed.genes)
}

pub fn count_of(outcomes: [Outcome], end: End) -> Int { outcomes.count(each => each.end == end) }
