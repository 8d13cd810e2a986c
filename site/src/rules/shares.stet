// Shares out a step's shift among the manners in which it was taken, and proves that the shares
// add up.
import ./genes { Trait }
import ./manner { Manner }
import ./record { Record }
import ./seed { End, Step }
import ./shifts { moved }

pub fn shift_by_manner(records: [Record], manner: Manner, trait: Trait) -> Int {
  claim result == moved_by(records, manner, trait)

  sum_in_manner(records, manner, record => record.shift(manner.step, trait))
}

// One loss's part in a manner's share.
pub fn push_by_manner(records: [Record], manner: Manner, loss: End, trait: Trait) -> Int {
  claim result == pushed_by(records, manner, loss, trait)
  claim if result != 0 { has_taken(records, manner, loss, trait, result > 0) }

  sum_in_manner(records, manner, record => record.push(manner.step, loss, trait))
}

fn sum_in_manner(records: [Record], manner: Manner, amount: fn(Record) -> Int) -> Int {
  records.sum(record => if Manner.of(record.habits, manner.step) == manner {
    amount(record)
  } else {
    0
  })
}

// How far a manner's step moved the trait, in just the seasons when it was taken in that manner.
pub spec fn moved_by(records: [Record], manner: Manner, trait: Trait) -> Int {
  step = manner.step
  seasons = records.filter(record => Manner.of(record.habits, step) == manner)
  moved(seasons, Int(step), Int(step) + 1, trait)
}

pub spec fn pushed_by(records: [Record], manner: Manner, loss: End, trait: Trait) -> Int {
  seasons = records.filter(record => Manner.of(record.habits, manner.step) == manner)
  seasons.sum(record => record.push(manner.step, loss, trait))
}

pub spec fn has_taken(
  records: [Record],
  manner: Manner,
  loss: End,
  trait: Trait,
  is_rise: Bool,
) -> Bool {
  any record in records {
    Manner.of(record.habits, manner.step) == manner
      and record.took_as_told(manner.step, loss, trait, is_rise)
  }
}

// How far a share went the way that the whole shift did.
pub spec fn toward(shift: Int, share: Int) -> Int {
  if shift > 0 { share } else { -share }
}

// A habit that wasn't used has no share, and the shares add up to the step's shift. So the largest
// among those that were used goes the shift's way, and is the largest of all.
pub proof fn largest_share(records: [Record], manner: Manner, trait: Trait, shift: Int) {
  spec step = manner.step
  spec largest = toward(shift, moved_by(records, manner, trait))

  require shift != 0 and shift == moved(records, Int(step), Int(step) + 1, trait)
  require every record in records {
    toward(shift, moved_by(records, Manner.of(record.habits, step), trait)) <= largest
  }

  claim largest > 0
  claim every other: Manner {
    if other.step == step { toward(shift, moved_by(records, other, trait)) <= largest }
  }

  prove every other: Manner {
    if other.step == step {
      toward(shift, moved_by(records, other, trait)) <= max(largest, 0)
    }
  }

  shares_add_up(records, step, trait)
}

proof fn shares_add_up(records: [Record], step: Step, trait: Trait) {
  claim moved(records, Int(step), Int(step) + 1, trait) == match step {
    :timing => moved_by(records, :early, trait)
      + moved_by(records, :midsummer, trait)
      + moved_by(records, :late, trait)
    :gathering => moved_by(records, :beating, trait) + moved_by(records, :cutting, trait)
    :swirling => moved_by(records, :gentle, trait)
      + moved_by(records, :steady, trait)
      + moved_by(records, :hard, trait)
    :scooping => moved_by(records, :blind, trait)
    :sowing => moved_by(records, :shallow, trait)
      + moved_by(records, :middling, trait)
      + moved_by(records, :deep, trait)
  }

  if records.last() is some(last) {
    spec earlier = records[..records.size - 1]
    spec latest = moved([last], Int(step), Int(step) + 1, trait)
    shares_add_up(earlier, step, trait)
    prove moved(records, Int(step), Int(step) + 1, trait)
      == moved(earlier, Int(step), Int(step) + 1, trait) + latest
    prove every manner: Manner {
      if manner.step == step {
        moved_by(records, manner, trait)
          == moved_by(earlier, manner, trait)
            + (if Manner.of(last.habits, step) == manner { latest } else { 0 })
      }
    }
  }
}
