// Works out what changed a trait over a run of seasons, from the recorded counts alone.
import ./balance { moved }
import ./genes { Trait }
import ./habits { Habits }
import ./reason { Reason }
import ./record { Record }
import ./seed { End, Step }

// The ways of taking each step, as coarsely as a gardener would name them.
pub table Manner | step: Step {
  early          | :timing
  midsummer      | :timing
  late           | :timing
  beating        | :gathering
  cutting        | :gathering
  gentle         | :swirling
  steady         | :swirling
  hard           | :swirling
  blind          | :scooping
  shallow        | :sowing
  middling       | :sowing
  deep           | :sowing
}

pub fn Manner.of(habits: Habits, step: Step) -> Manner {
  claim result.step == step
  claim (result == :beating) == (step == :gathering and habits.tool == :beat)

  match step {
    :timing if habits.day <= 12 => :early
    :timing if habits.day <= 20 => :midsummer
    :timing => :late
    :gathering if habits.tool == :beat => :beating
    :gathering => :cutting
    :swirling if habits.swirl <= 3 => :gentle
    :swirling if habits.swirl <= 6 => :steady
    :swirling => :hard
    :scooping => :blind
    :sowing if habits.depth <= 2 => :shallow
    :sowing if habits.depth <= 5 => :middling
    :sowing => :deep
  }
}

pub fn total_shift(records: [Record], step: Step, trait: Trait) -> Int {
  claim result == moved(records, Int(step), Int(step) + 1, trait)

  records.sum(record => record.shift(step, trait))
}

pub fn total_change(records: [Record], trait: Trait) -> Int {
  total_shift(records, :timing, trait)
    + total_shift(records, :gathering, trait)
    + total_shift(records, :swirling, trait)
    + total_shift(records, :scooping, trait)
    + total_shift(records, :sowing, trait)
}

// The step that shifted the trait furthest, whichever way.
pub fn strongest_step(records: [Record], trait: Trait) -> Step? {
  claim (result is none) == every step: Step { total_shift(records, step, trait) == 0 }
  claim if result is some(named) {
    every step: Step {
      total_shift(records, step, trait).abs() <= total_shift(records, named, trait).abs()
    }
  }

  // A tie goes to the earlier step.
  claim if result is some(named) {
    every step: Step {
      if Int(step) < Int(named) {
        total_shift(records, step, trait).abs() < total_shift(records, named, trait).abs()
      }
    }
  }

  furthest_step(step => total_shift(records, step, trait))
}

// The earliest of the steps whose amount is furthest from zero, or none if they're all zero.
pub fn furthest_step(amount: fn(Step) -> Int) -> Step? {
  var strongest: Step? = none, furthest = 0
  for step in Step.all {
    distance = amount(step).abs()
    if distance > furthest { (strongest, furthest) = (step, distance) }
  }

  strongest
}

// `shift` is the whole step's. `manner` is the way of taking it that gave the most of that shift.
// `reason` is how that habit did it, or none if it was down to which seeds it happened to take.
pub data Cause { manner: Manner, shift: Int, reason: Reason? }

pub fn cause_of(records: [Record], trait: Trait) -> Cause? {
  claim (result is none) == (strongest_step(records, trait) is none)
  claim if result is some(cause) {
    strongest_step(records, trait) == cause.manner.step
      and cause.shift == total_shift(records, cause.manner.step, trait)
  }

  // The gardener is never told that a habit did it which they didn't have.
  claim if result is some(cause) {
    any record in records { Manner.of(record.habits, cause.manner.step) == cause.manner }
  }

  // No other habit for that step did more of its shifting.
  claim if result is some(cause) {
    every other: Manner {
      if other.step == cause.manner.step {
        toward(cause.shift, moved_by(records, other, trait))
          <= toward(cause.shift, moved_by(records, cause.manner, trait))
      }
    }
  }

  // Nor is a habit ever blamed for a shift that it had no part in, or that it worked against.
  claim if result is some(cause) {
    toward(cause.shift, moved_by(records, cause.manner, trait)) > 0
  }

  // A reason is given only if its loss favors the way that the trait went, and really pushed it
  // that way in the habit's seasons. It's called luck just when there's no such reason.
  claim if result is some(cause) {
    match cause.reason {
      some(given) => fits(given, records, cause, trait)
      none => every other: Reason { not fits(other, records, cause, trait) }
    }
  }

  // So the gardener is never told that small seed was lost, say, when only plump seed ever was.
  claim if result is some(cause) and cause.reason is some(given) {
    has_taken(records, cause.manner, given.loss, trait, given.is_rise)
  }

  step = try strongest_step(records, trait)
  shift = total_shift(records, step, trait)
  used = records.map(record => Manner.of(record.habits, step))
  manner = try used.max_by(each => {
    share = shift_by_manner(records, each, trait)
    if shift > 0 { share } else { -share }
  })

  proof largest_share(records, manner, trait, shift)
  Cause { manner, shift, reason: reason_for(records, manner, trait, shift > 0) }
}

fn reason_for(records: [Record], manner: Manner, trait: Trait, is_rise: Bool) -> Reason? {
  Reason.all.first_where(each => {
    push = push_by_manner(records, manner, each.loss, trait)
    (each.step, each.trait, each.is_rise) == (manner.step, trait, is_rise)
      and (if is_rise { push > 0 } else { push < 0 })
  })
}

// One loss's part in a manner's share.
fn push_by_manner(records: [Record], manner: Manner, loss: End, trait: Trait) -> Int {
  claim result == pushed_by(records, manner, loss, trait)
  claim if result != 0 { has_taken(records, manner, loss, trait, result > 0) }

  records.sum(record => {
    if Manner.of(record.habits, manner.step) == manner {
      record.push(manner.step, loss, trait)
    } else {
      0
    }
  })
}

spec fn pushed_by(records: [Record], manner: Manner, loss: End, trait: Trait) -> Int {
  seasons = records.filter(record => Manner.of(record.habits, manner.step) == manner)
  seasons.sum(record => record.push(manner.step, loss, trait))
}

spec fn has_taken(
  records: [Record],
  manner: Manner,
  loss: End,
  trait: Trait,
  is_rise: Bool,
) -> Bool {
  any record in records {
    Manner.of(record.habits, manner.step) == manner
      and record.took_as_told(manner.step, loss, trait, is_rise)
  }
}

spec fn fits(given: Reason, records: [Record], cause: Cause, trait: Trait) -> Bool {
  given.step == cause.manner.step
    and given.trait == trait
    and (if given.is_rise { cause.shift > 0 } else { cause.shift < 0 })
    and toward(cause.shift, pushed_by(records, cause.manner, given.loss, trait)) > 0
}

// How far a share went the way that the whole shift did.
spec fn toward(shift: Int, share: Int) -> Int {
  if shift > 0 { share } else { -share }
}

// How far a manner's step moved the trait, in just the seasons when it was taken in that manner.
spec fn moved_by(records: [Record], manner: Manner, trait: Trait) -> Int {
  step = manner.step
  seasons = records.filter(record => Manner.of(record.habits, step) == manner)
  moved(seasons, Int(step), Int(step) + 1, trait)
}

// A habit that wasn't used has no share, and the shares add up to the step's shift. So the largest
// among those that were used goes the shift's way, and is the largest of all.
proof fn largest_share(records: [Record], manner: Manner, trait: Trait, shift: Int) {
  spec step = manner.step
  spec largest = toward(shift, moved_by(records, manner, trait))

  require shift != 0 and shift == moved(records, Int(step), Int(step) + 1, trait)
  require every record in records {
    toward(shift, moved_by(records, Manner.of(record.habits, step), trait)) <= largest
  }

  claim largest > 0
  claim every other: Manner {
    if other.step == step { toward(shift, moved_by(records, other, trait)) <= largest }
  }

  prove every other: Manner {
    if other.step == step {
      toward(shift, moved_by(records, other, trait)) <= max(largest, 0)
    }
  }

  shares_add_up(records, step, trait)
}

proof fn shares_add_up(records: [Record], step: Step, trait: Trait) {
  claim moved(records, Int(step), Int(step) + 1, trait) == match step {
    :timing => moved_by(records, :early, trait)
      + moved_by(records, :midsummer, trait)
      + moved_by(records, :late, trait)
    :gathering => moved_by(records, :beating, trait) + moved_by(records, :cutting, trait)
    :swirling => moved_by(records, :gentle, trait)
      + moved_by(records, :steady, trait)
      + moved_by(records, :hard, trait)
    :scooping => moved_by(records, :blind, trait)
    :sowing => moved_by(records, :shallow, trait)
      + moved_by(records, :middling, trait)
      + moved_by(records, :deep, trait)
  }

  if records.last() is some(last) {
    spec earlier = records[..records.size - 1]
    spec latest = moved([last], Int(step), Int(step) + 1, trait)
    shares_add_up(earlier, step, trait)
    prove moved(records, Int(step), Int(step) + 1, trait)
      == moved(earlier, Int(step), Int(step) + 1, trait) + latest
    prove every manner: Manner {
      if manner.step == step {
        moved_by(records, manner, trait)
          == moved_by(earlier, manner, trait)
            + (if Manner.of(last.habits, step) == manner { latest } else { 0 })
      }
    }
  }
}

fn shift_by_manner(records: [Record], manner: Manner, trait: Trait) -> Int {
  claim result == moved_by(records, manner, trait)

  records.sum(record => {
    if Manner.of(record.habits, manner.step) == manner {
      record.shift(manner.step, trait)
    } else {
      0
    }
  })
}

pub fn most_changed(records: [Record]) -> Trait {
  claim every trait: Trait {
    total_change(records, trait).abs() <= total_change(records, result).abs()
  }

  Trait.all.max_by(trait => total_change(records, trait).abs()) else panic("there are traits")
}
