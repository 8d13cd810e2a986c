import ./diary { Diary }
import ./genes { Genes }
import ./habits { Habits }
import ./manner { Manner }
import ./reason { Reason }
import ./samples { genes_with, outcome }
import ./seed { End, Step }

// A season in which this many seeds come up with `kept`, and one meets each of the other ends.
fn season(count: Int, kept: Genes, lost: [(End, Genes)], habits: Habits = Habits {}) -> Record {
  losses = lost.map(((end, genes)) => outcome(end, genes))
  Record.of(habits, List.filled(count, outcome(:sprouted, kept)) + losses)
}

// The scoop happens to raise lateness by 50 points, which is more than anything else here does.
const lucky_scoop = season(1, genes_with(lateness: 8), [(:supper, genes_with())])

// The sickle raises grip by 25 points, and the wind lowers bristles by as much.
const tighter = season(1, genes_with(grip: 4), [(:spilled, genes_with())])
const smoother = season(1, genes_with(), [(:blown, genes_with(bristles: 4))])

test "luck gives way to the largest of the habits' shifts, up or down" {
  less_tight = season(1, genes_with(grip: 3), [(:spilled, genes_with())])
  less_smooth = season(1, genes_with(), [(:blown, genes_with(bristles: 3))])
  expect labeled_trait([lucky_scoop, tighter, less_smooth]) == :grip
  expect labeled_trait([lucky_scoop, less_tight, smoother]) == :bristles
}

test "a tie goes to the earlier trait, even if its step is the later" {
  plumper = season(1, genes_with(plumpness: 4), [(:smothered, genes_with())])
  expect labeled_trait([lucky_scoop, smoother, tighter]) == :grip
  expect labeled_trait([lucky_scoop, smoother, plumper]) == :plumpness
}

test "with no habit to tell of, it's the trait that changed most" {
  // The wind has no liking for a thick coat.
  thicker = season(1, genes_with(coat: 4), [(:blown, genes_with())])
  expect labeled_trait([lucky_scoop, thicker]) == :lateness
  expect labeled_trait([]) == most_changed([])
}

test "a change that's a habit's already is kept, though another habit made a larger shift" {
  smoother_by_luck = season(1, genes_with(), [(:supper, genes_with(bristles: 2))])
  less_smooth = season(1, genes_with(), [(:blown, genes_with(bristles: 3))])
  expect labeled_trait([tighter, less_smooth, smoother_by_luck]) == :bristles
}

// One seed is lost, and that moves grip by `score` × 12.5 points over all the seeds.
fn grip_moved(is_rise: Bool, end: End, score: Int, seeds: Int) -> Record {
  (kept, lost) = if is_rise { (score, 0) } else { (0, score) }
  habits = Habits { tool: if end == :clung { :beat } else { :cut } }
  season(seeds - 1, genes_with(grip: kept), [(end, genes_with(grip: lost))], habits: habits)
}

test "a shift counts from a point, and so does the whole change" {
  (is_rise, loss) = each((true, End.spilled), (false, End.clung))
  one_point = grip_moved(is_rise, loss, 2, 25)
  expect total_change([one_point], :grip).abs() == 1000
  expect labeled_trait([lucky_scoop, one_point]) == :grip

  hindered = grip_moved(not is_rise, :supper, 1, 500)
  expect labeled_trait([lucky_scoop, one_point, hindered]) == :lateness

  (slight, helped) = (grip_moved(is_rise, loss, 2, 26), grip_moved(is_rise, :supper, 1, 20))
  expect total_change([slight, helped], :grip).abs() > 1000
  expect labeled_trait([lucky_scoop, slight, helped]) == :lateness
}

test "a shift doesn't count if the trait went the other way" {
  undone = [End.supper, :blown].map(end => grip_moved(false, end, 3, 2))
  expect cause_of([tighter] + undone, :grip)?.manner == :cutting
  expect labeled_trait([lucky_scoop, tighter] + undone) == :lateness
}

test "a habit's shift is passed over if another step shifted that trait further" {
  smoother_by_luck = season(1, genes_with(), [(:supper, genes_with(bristles: 5))])
  less_tight = season(1, genes_with(grip: 1), [(:spilled, genes_with())])
  records = [lucky_scoop, lucky_scoop, smoother, smoother_by_luck]
  expect labeled_trait(records) == :lateness
  expect labeled_trait(records + [less_tight]) == :grip
}

// A slow model of README.md's rule for labels. It tries every trait at every step that has a habit.
fn told_by_hand(records: [Record]) -> (Trait, Manner)? {
  var told: (Trait, Manner)? = none, largest = 0
  for trait in Trait.all {
    shifts = Step.all.map(step => records.sum(record => record.shift(step, trait)))
    for step in [Step.timing, :gathering, :swirling, :sowing] {
      size = shifts[Int(step)].abs()
      sign = if shifts[Int(step)] > 0 { 1 } else { -1 }
      if size < 1000 or sign * shifts.sum() < 1000 or size <= largest { continue }

      // SPEC.md asks that the step that's named is the one that shifted the trait most.
      if shifts.find_where(shift => shifts.all(other => other.abs() <= shift.abs())) != Int(step) {
        continue
      }

      ways = records.map(record => Manner.of(record.habits, step))
      way = try ways.max_by(each_way => {
        sign * taken(records, each_way).sum(record => record.shift(step, trait))
      })

      is_favored = Reason.all.any(reason => {
        (reason.step, reason.trait, reason.is_rise) == (step, trait, sign > 0)
          and sign * taken(records, way).sum(record => record.push(step, reason.loss, trait)) > 0
      })

      if is_favored { (told, largest) = ((trait, way), size) }
    }
  }

  told
}

fn taken(records: [Record], way: Manner) -> List<Record> {
  records.filter(record => Manner.of(record.habits, way.step) == way)
}

test "every ten seasons running of a century agree with the model" {
  set_time_limit(120s)
  (number, is_varied) = each((7, false), (8, true), (9, true))
  seasons = List.filled_by(100, i => if is_varied {
    Habits { day: 11 + i * 7 % 12, swirl: i * 3 % 11, depth: 1 + i * 5 % 7 }
  } else {
    Habits {}
  })

  garden = Diary { number: u32(number), seasons }.replay()
  var changed = 0
  for from in 0..=90 {
    records = garden.records[from..from + 10]
    (most, trait) = (most_changed(records), labeled_trait(records))
    if cause_of(records, most)?.reason is none and told_by_hand(records) is some((told, way)) {
      expect trait == told and cause_of(records, trait)?.manner == way
      changed += 1
    } else {
      expect trait == most
    }
  }

  expect changed >= 10
}
