// Chooses the trait that a specimen's label tells of. The label's words are then those of that
// trait's card, so what `cause_of` claims holds of it too: it names the step that shifted the
// trait most, and a habit that the patch had in those seasons.
import ./cause { cause_of }
import ./genes { Trait }
import ./record { Record, point }
import ./shifts { most_changed, total_change }

// The trait that changed most. If that was down to luck, it's the one that a habit shifted
// furthest, if there is one.
pub fn labeled_trait(records: [Record]) -> Trait {
  spec most = most_changed(records)
  spec gives_way = cause_of(records, most)?.reason is none
    and any trait: Trait { is_habits_work(records, trait) }

  claim if gives_way { is_habits_work(records, result) } else { result == most }

  // No shift that counts is larger, and a tie goes to the earlier trait.
  claim every other: Trait {
    if gives_way and is_habits_work(records, other) {
      named_shift(records, other) <= named_shift(records, result)
        and (Int(other) >= Int(result)
          or named_shift(records, other) < named_shift(records, result))
    }
  }

  // The largest change is never passed over for the work of the blind scoop.
  claim result == most or cause_of(records, result)?.manner.step != :scooping

  largest = most_changed(records)
  if cause_of(records, largest)?.reason is not none { return largest }
  var chosen = largest, furthest = 0
  for at, trait in Trait.all {
    invariant if furthest == 0 {
      chosen == largest
    } else {
      Int(chosen) < at
        and is_habits_work(records, chosen)
        and furthest == named_shift(records, chosen)
    }

    invariant every other: Trait {
      if Int(other) < at and is_habits_work(records, other) {
        0 < named_shift(records, other) <= furthest
          and (Int(other) >= Int(chosen) or named_shift(records, other) < furthest)
      }
    }

    size = shift_by_habit(records, trait) else continue
    if size > furthest { (chosen, furthest) = (trait, size) }
  }

  chosen
}

// How far a habit shifted the trait, or none if that isn't a shift to tell of.
fn shift_by_habit(records: [Record], trait: Trait) -> Int? {
  claim (result is not none) == is_habits_work(records, trait)
  claim if result is some(size) { size == named_shift(records, trait) and size >= 1000 }

  cause = try cause_of(records, trait)
  reason = try cause.reason
  change = total_change(records, trait)
  has_followed = if reason.is_rise { change >= point } else { change <= -point }
  if has_followed and cause.shift.abs() >= point { cause.shift.abs() } else { none }
}

// The step that shifted the trait most has a reason, and both its shift and the whole change are a
// point or more the same way.
spec fn is_habits_work(records: [Record], trait: Trait) -> Bool {
  cause = cause_of(records, trait) else return false
  change = total_change(records, trait)
  cause.reason is not none
    and ((cause.shift >= 1000 and change >= 1000) or (cause.shift <= -1000 and change <= -1000))
}

spec fn named_shift(records: [Record], trait: Trait) -> Int {
  cause = cause_of(records, trait) else return 0
  cause.shift.abs()
}
