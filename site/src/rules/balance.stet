// Proves that the books balance: the steps' shifts add up to just the difference between the plants
// before and the plants after. So no part of a change goes unexplained.
import ./garden { Garden, is_multiplied }
import ./genes { Trait }
import ./record { Record, Tally }
import ./shifts { level, moved, total_change }

pub fn change_between(garden: Garden, from: Int, to: Int, trait: Trait) -> Int {
  require 0 <= from <= to <= garden.records.size
  claim result == level(garden.tally_after(to), trait) - level(garden.tally_after(from), trait)

  proof seasons_join(garden, from, to, trait)
  total_change(garden.records[from..to], trait)
}

pub spec fn moved_by_steps(records: [Record], trait: Trait) -> Int {
  moved(records, 0, 1, trait)
    + moved(records, 1, 2, trait)
    + moved(records, 2, 3, trait)
    + moved(records, 3, 4, trait)
    + moved(records, 4, 5, trait)
}

pub proof fn seasons_join(garden: Garden, from: Int, to: Int, trait: Trait) {
  require 0 <= from <= to <= garden.records.size
  claim moved_by_steps(garden.records[from..to], trait)
    == level(garden.tally_after(to), trait) - level(garden.tally_after(from), trait)
  decreases to

  if from < to {
    seasons_join(garden, from, to - 1, trait)
    crop_has_same_level(garden.records[to - 1].crop(), garden.tally_after(to - 1), trait)
  }
}

proof fn crop_has_same_level(crop: Tally, plants: Tally, trait: Trait) {
  require is_multiplied(crop, plants)
  claim level(crop, trait) == level(plants, trait)
}
