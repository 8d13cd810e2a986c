// Picks what changed a trait over a run of seasons, from the recorded counts alone.
import ./genes { Trait }
import ./manner { Manner }
import ./reason { Reason }
import ./record { Record }
import ./shares {
  has_taken, largest_share, moved_by, push_by_manner, pushed_by, shift_by_manner, toward,
}
import ./shifts { strongest_step, total_shift }

// `shift` is the whole step's. `manner` is the way of taking it that gave the most of that shift.
// `reason` is how that habit did it, or none if it was down to which seeds it happened to take.
pub data Cause { manner: Manner, shift: Int, reason: Reason? }

pub fn cause_of(records: [Record], trait: Trait) -> Cause? {
  // The step is the strongest, and there's a cause whenever there's such a step.
  claim (result is none) == (strongest_step(records, trait) is none)
  claim if result is some(cause) {
    strongest_step(records, trait) == cause.manner.step
      and cause.shift == total_shift(records, cause.manner.step, trait)
  }

  // The habit is the one for that step that did most of its shifting.
  claim if result is some(cause) {
    every other: Manner {
      if other.step == cause.manner.step {
        toward(cause.shift, moved_by(records, other, trait))
          <= toward(cause.shift, moved_by(records, cause.manner, trait))
      }
    }
  }

  // It's never blamed for a shift that it had no part in, or that it worked against. A habit has no
  // part unless it was used, so the gardener is never told of one that they didn't have.
  claim if result is some(cause) {
    toward(cause.shift, moved_by(records, cause.manner, trait)) > 0
  }

  // A reason is given only if its loss favors the way that the trait went, and really pushed it
  // that way in the habit's seasons. It's called luck just when there's no such reason.
  claim if result is some(cause) {
    match cause.reason {
      some(given) => fits(given, records, cause, trait)
      none => every other: Reason { not fits(other, records, cause, trait) }
    }
  }

  // That takes `Record.push` at its word, and this goes by the seeds that were lost. The gardener
  // is never told that small seed was lost, say, when only plump seed ever was.
  claim if result is some(cause) and cause.reason is some(given) {
    has_taken(records, cause.manner, given.loss, trait, given.is_rise)
  }

  step = try strongest_step(records, trait)
  shift = total_shift(records, step, trait)
  used = records.map(record => Manner.of(record.habits, step))
  manner = try used.max_by(each => {
    share = shift_by_manner(records, each, trait)
    if shift > 0 { share } else { -share }
  })

  proof largest_share(records, manner, trait, shift)
  Cause { manner, shift, reason: reason_for(records, manner, trait, shift > 0) }
}

fn reason_for(records: [Record], manner: Manner, trait: Trait, is_rise: Bool) -> Reason? {
  Reason.all.first_where(each => {
    push = push_by_manner(records, manner, each.loss, trait)
    (each.step, each.trait, each.is_rise) == (manner.step, trait, is_rise)
      and (if is_rise { push > 0 } else { push < 0 })
  })
}

spec fn fits(given: Reason, records: [Record], cause: Cause, trait: Trait) -> Bool {
  given.step == cause.manner.step
    and given.trait == trait
    and (if given.is_rise { cause.shift > 0 } else { cause.shift < 0 })
    and toward(cause.shift, pushed_by(records, cause.manner, given.loss, trait)) > 0
}
