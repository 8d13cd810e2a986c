// Chooses the trait that a specimen's label tells of. The label's words are then those of that
// trait's card, so it still names the step that shifted the trait most.
import ./cause { Manner, cause_of, most_changed, total_change, total_shift }
import ./genes { Trait }
import ./reason { Reason }
import ./record { Record, point }
import ./seed { Step }

// The trait that changed most. If that was down to luck, it's the one that a habit shifted
// furthest, if there is one.
pub fn labeled_trait(records: [Record]) -> Trait {
  spec most = most_changed(records)
  spec gives_way = cause_of(records, most)?.reason is none
    and any trait: Trait { is_habits_work(records, trait) }

  claim if gives_way { is_habits_work(records, result) } else { result == most }

  // No shift that counts is larger, and a tie goes to the earlier trait.
  claim every other: Trait {
    if gives_way and is_habits_work(records, other) {
      named_shift(records, other) <= named_shift(records, result)
        and (Int(other) >= Int(result)
          or named_shift(records, other) < named_shift(records, result))
    }
  }

  // The largest change is passed over only for one that a habit of these seasons really made. It's
  // never for one that the blind scoop, or any other step, had more to do with.
  claim result == most or any record in records {
    any reason: Reason {
      cause_of(records, result)?.manner == Manner.of(record.habits, reason.step)
        and reason.trait == result
        and (if reason.is_rise {
          total_change(records, result) >= 1000
        } else {
          total_change(records, result) <= -1000
        })
        and every step: Step {
          total_shift(records, step, result).abs()
            <= total_shift(records, reason.step, result).abs()
        }
    }
  }

  largest = most_changed(records)
  if cause_of(records, largest)?.reason is not none { return largest }
  var chosen = largest, furthest = 0
  for trait in Trait.all {
    size = shift_by_habit(records, trait) else continue
    if size > furthest { (chosen, furthest) = (trait, size) }
  }

  chosen
}

// How far a habit shifted the trait, or none if that isn't a shift to tell of.
fn shift_by_habit(records: [Record], trait: Trait) -> Int? {
  cause = try cause_of(records, trait)
  reason = try cause.reason
  change = total_change(records, trait)
  has_followed = if reason.is_rise { change >= point } else { change <= -point }
  if has_followed and cause.shift.abs() >= point { cause.shift.abs() } else { none }
}

// The step that shifted the trait most has a reason, and both its shift and the whole change are a
// point or more the same way.
spec fn is_habits_work(records: [Record], trait: Trait) -> Bool {
  cause = cause_of(records, trait) else return false
  change = total_change(records, trait)
  cause.reason is not none
    and ((cause.shift >= 1000 and change >= 1000) or (cause.shift <= -1000 and change <= -1000))
}

spec fn named_shift(records: [Record], trait: Trait) -> Int {
  cause = cause_of(records, trait) else return 0
  cause.shift.abs()
}
