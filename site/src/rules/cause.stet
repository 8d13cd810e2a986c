// Works out what changed a trait over a run of seasons, from the recorded counts alone.
import ./balance { moved }
import ./genes { Trait }
import ./habits { Habits }
import ./record { Record }
import ./seed { Step }

// The ways of taking each step, as coarsely as a gardener would name them.
pub table Manner | step: Step {
  early          | :timing
  midsummer      | :timing
  late           | :timing
  beating        | :gathering
  cutting        | :gathering
  gentle         | :swirling
  steady         | :swirling
  hard           | :swirling
  blind          | :scooping
  shallow        | :sowing
  middling       | :sowing
  deep           | :sowing
}

pub fn Manner.of(habits: Habits, step: Step) -> Manner {
  claim result.step == step

  match step {
    :timing if habits.day <= 12 => :early
    :timing if habits.day <= 20 => :midsummer
    :timing => :late
    :gathering if habits.tool == :beat => :beating
    :gathering => :cutting
    :swirling if habits.swirl <= 3 => :gentle
    :swirling if habits.swirl <= 6 => :steady
    :swirling => :hard
    :scooping => :blind
    :sowing if habits.depth <= 2 => :shallow
    :sowing if habits.depth <= 5 => :middling
    :sowing => :deep
  }
}

pub fn total_shift(records: [Record], step: Step, trait: Trait) -> Int {
  claim result == moved(records, Int(step), Int(step) + 1, trait)

  records.sum(record => record.shift(step, trait))
}

pub fn total_change(records: [Record], trait: Trait) -> Int {
  total_shift(records, :timing, trait)
    + total_shift(records, :gathering, trait)
    + total_shift(records, :swirling, trait)
    + total_shift(records, :scooping, trait)
    + total_shift(records, :sowing, trait)
}

// The step that shifted the trait furthest, whichever way. A tie goes to the earlier step.
pub fn strongest_step(records: [Record], trait: Trait) -> Step? {
  claim (result is none) == every step: Step { total_shift(records, step, trait) == 0 }
  claim if result is some(named) {
    every step: Step {
      total_shift(records, step, trait).abs() <= total_shift(records, named, trait).abs()
    }
  }

  var strongest: Step? = none, furthest = 0
  for step in Step.all {
    distance = total_shift(records, step, trait).abs()
    if distance > furthest { (strongest, furthest) = (step, distance) }
  }

  strongest
}

// `shift` is the whole step's. `manner` is the way of taking it that gave the most of that shift.
pub data Cause { manner: Manner, shift: Int }

pub fn cause_of(records: [Record], trait: Trait) -> Cause? {
  claim (result is none) == (strongest_step(records, trait) is none)
  claim if result is some(cause) {
    strongest_step(records, trait) == cause.manner.step
      and cause.shift == total_shift(records, cause.manner.step, trait)
  }

  // The gardener is never told that a habit did it which they didn't have.
  claim if result is some(cause) {
    any record in records { Manner.of(record.habits, cause.manner.step) == cause.manner }
  }

  step = try strongest_step(records, trait)
  shift = total_shift(records, step, trait)
  used = records.map(record => Manner.of(record.habits, step))
  manner = try used.max_by(each => {
    share = shift_by_manner(records, each, trait)
    if shift > 0 { share } else { -share }
  })

  Cause { manner, shift }
}

fn shift_by_manner(records: [Record], manner: Manner, trait: Trait) -> Int {
  records.sum(record => {
    if Manner.of(record.habits, manner.step) == manner {
      record.shift(manner.step, trait)
    } else {
      0
    }
  })
}

pub fn most_changed(records: [Record]) -> Trait {
  claim every trait: Trait {
    total_change(records, trait).abs() <= total_change(records, result).abs()
  }

  Trait.all.max_by(trait => total_change(records, trait).abs()) else panic("there are traits")
}
