// Adds up the steps' shifts over a run of seasons, and finds the largest.
import ./genes { Trait }
import ./record { Record, Tally }
import ./seed { Step }

// The share of the trait's eight genes that are on, in thousandths of a percent.
pub spec fn level(tally: Tally, trait: Trait) -> Int { tally.score(trait) * 12_500 / tally.seeds }

// How far the level moved between two of each season's tallies, over all of these seasons.
pub spec fn moved(records: [Record], from: Int, to: Int, trait: Trait) -> Int {
  require 0 <= from <= 5 and 0 <= to <= 5

  records.sum(record => level(record.tallies[to], trait) - level(record.tallies[from], trait))
}

pub fn total_shift(records: [Record], step: Step, trait: Trait) -> Int {
  claim result == moved(records, Int(step), Int(step) + 1, trait)

  records.sum(record => record.shift(step, trait))
}

pub fn total_change(records: [Record], trait: Trait) -> Int {
  total_shift(records, :timing, trait)
    + total_shift(records, :gathering, trait)
    + total_shift(records, :swirling, trait)
    + total_shift(records, :scooping, trait)
    + total_shift(records, :sowing, trait)
}

// The step that shifted the trait furthest, whichever way.
pub fn strongest_step(records: [Record], trait: Trait) -> Step? {
  claim (result is none) == every step: Step { total_shift(records, step, trait) == 0 }
  claim if result is some(named) {
    every step: Step {
      total_shift(records, step, trait).abs() <= total_shift(records, named, trait).abs()
    }
  }

  // A tie goes to the earlier step.
  claim if result is some(named) {
    every step: Step {
      if Int(step) < Int(named) {
        total_shift(records, step, trait).abs() < total_shift(records, named, trait).abs()
      }
    }
  }

  furthest_step(step => total_shift(records, step, trait))
}

// The earliest of the steps whose amount is furthest from zero, or none if they're all zero.
pub fn furthest_step(amount: fn(Step) -> Int) -> Step? {
  var strongest: Step? = none, furthest = 0
  for step in Step.all {
    distance = amount(step).abs()
    if distance > furthest { (strongest, furthest) = (step, distance) }
  }

  strongest
}

pub fn most_changed(records: [Record]) -> Trait {
  claim every trait: Trait {
    total_change(records, trait).abs() <= total_change(records, result).abs()
  }

  Trait.all.max_by(trait => total_change(records, trait).abs()) else panic("there are traits")
}
