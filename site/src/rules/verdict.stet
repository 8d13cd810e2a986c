// Sums up what a garden has become.
import ./habits { last_day }
import ./record { Tally, point }
import ./seed { Seed }

pub type Verdict = crop | tame_but_thin | plump_but_wild | wild

// A trait counts as a crop's once its level has reached this.
const crop_level = 60 * point

pub fn Verdict.of(plants: Tally) -> Verdict {
  match (plants.level(:grip) >= crop_level, plants.level(:plumpness) >= crop_level) {
    (true, true) => :crop
    (true, false) => :tame_but_thin
    (false, true) => :plump_but_wild
    (false, false) => :wild
  }
}

// Of every hundred seeds, how many would sow themselves if nobody came all summer.
pub fn percent_shed(crop: [Seed]) -> Int {
  rounded(100 * crop.count(seed => seed.is_shed_by(last_day)), crop.size)
}

pub fn mean_milligrams(crop: [Seed]) -> Int {
  rounded(crop.sum(seed => seed.milligrams()), crop.size)
}

fn rounded(amount: Int, among: Int) -> Int { (amount + among / 2) / among }
