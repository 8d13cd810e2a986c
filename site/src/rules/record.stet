// The counts that are written down in each season. Every explanation is worked out from these.
import ./genes { Genes, Trait, genes_per_trait }
import ./habits { Habits, Swirl }
import ./harvest { Outcome, survivors }
import ./seed { End, Fate, Step, step_count }

pub data Ledger { dropped: Int = 0, blown_away: Int = 0, eaten: Int = 0, sown: Int = 0 }

pub fn Ledger.total(self) -> Int { @dropped + @blown_away + @eaten + @sown }

pub fn Ledger.count(self, fate: Fate) -> Int {
  match fate {
    :dropped => @dropped
    :blown_away => @blown_away
    :eaten => @eaten
    :sown => @sown
  }
}

pub fn Ledger.of(outcomes: [Outcome]) -> Ledger {
  claim result.total() == outcomes.size
  claim every fate: Fate {
    result.count(fate) == outcomes.count(each => each.end.fate == fate)
  }

  var ledger = Ledger {}
  for outcome in outcomes {
    match outcome.end.fate {
      :dropped => ledger.dropped += 1
      :blown_away => ledger.blown_away += 1
      :eaten => ledger.eaten += 1
      :sown => ledger.sown += 1
    }
  }

  ledger
}

// A trait's level runs from 0 to 100 points, and is kept in thousandths of a point.
pub const point = 1000

// How many seeds there were at some moment, and their total score for each trait.
pub data Tally { seeds: Int, scores: [Int; 5] } where seeds > 0

pub fn Tally.score(self, trait: Trait) -> Int { @scores[Int(trait)] }

// The share of the trait's genes that are on.
pub fn Tally.level(self, trait: Trait) -> Int {
  @score(trait) * (100 * point / genes_per_trait) / @seeds
}

pub fn Tally.of(seeds: [Genes]) -> Tally {
  require seeds.size > 0
  claim result.seeds == seeds.size
  claim every trait: Trait { result.score(trait) == seeds.sum(each => each.score(trait)) }

  Tally {
    seeds: seeds.size,
    scores: [
      total_score(seeds, :grip),
      total_score(seeds, :plumpness),
      total_score(seeds, :bristles),
      total_score(seeds, :coat),
      total_score(seeds, :lateness),
    ],
  }
}

fn total_score(seeds: [Genes], trait: Trait) -> Int { seeds.sum(each => each.score(trait)) }

// `tallies` has the whole crop, and then what was left of it after each step. `ends` has the
// seeds that met each end, if any did.
pub type Record {
  pub readonly habits: Habits,
  pub readonly ledger: Ledger,
  pub readonly tallies: List<Tally>,
  ends: List<Tally?>,
  pub readonly bowls: Int,
}
  claim @tallies.size == step_count + 1 and @ends.size == End.all.size

  // Every seed is counted as dropped, blown away, eaten or sown.
  claim @ledger.total() == @tallies[0].seeds

  // No step adds a seed, and the ledger agrees with the tallies.
  claim every step in 0..step_count { @tallies[step + 1].seeds <= @tallies[step].seeds }
  claim 0 <= @ledger.dropped <= @tallies[0].seeds - @tallies[2].seeds
  claim @ledger.blown_away == @tallies[2].seeds - @tallies[3].seeds
  claim @ledger.eaten >= @tallies[3].seeds - @tallies[4].seeds
  claim @tallies[5].seeds <= @ledger.sown <= @tallies[4].seeds

pub fn Record.crop(self) -> Tally { @tallies[0] }
pub fn Record.seedlings(self) -> Tally { @tallies[step_count] }
pub fn Record.after(self, step: Step) -> Tally { @tallies[Int(step) + 1] }
pub fn Record.met(self, end: End) -> Tally? { @ends[Int(end)] }

// How far a step moved a trait's level, by taking some seeds and leaving others.
pub fn Record.shift(self, step: Step, trait: Trait) -> Int {
  @after(step).level(trait) - @tallies[Int(step)].level(trait)
}

// One loss's part in its step's shift. That's how far the seeds it took fell short of those that
// the step was given, spread over those that the step left.
pub fn Record.push(self, step: Step, loss: End, trait: Trait) -> Int {
  claim if result != 0 { @took_as_told(step, loss, trait, result > 0) }

  lost = @met(loss) else return 0
  given = @tallies[Int(step)]
  shortfall = given.score(trait) * lost.seeds - lost.score(trait) * given.seeds
  shortfall * (100 * point / genes_per_trait) / given.seeds / @after(step).seeds
}

// Whether a loss took seeds that had less of a trait than the step's mean, for a rise, or more of
// it, for a fall.
pub spec fn Record.took_as_told(self, step: Step, loss: End, trait: Trait, is_rise: Bool) -> Bool {
  lost = @met(loss) else return false
  given = @tallies[Int(step)]
  if is_rise {
    lost.score(trait) * given.seeds < given.score(trait) * lost.seeds
  } else {
    lost.score(trait) * given.seeds > given.score(trait) * lost.seeds
  }
}

pub fn Record.of(habits: Habits, outcomes: [Outcome]) -> Record {
  require outcomes.any(outcome => outcome.end == :sprouted)
  claim result.habits == habits and result.ledger == Ledger.of(outcomes)
  claim every steps in 0..=step_count {
    result.tallies[steps] == Tally.of(survivors(outcomes, steps))
  }

  claim every end: End { result.met(end) == tally_of_end(outcomes, end) }

  ends = End.all.map(end => tally_of_end(outcomes, end))
  tallies = List.filled_by(step_count + 1, steps => Tally.of(survivors(outcomes, steps)))
  proof fates_match_steps(outcomes)
  Record {
    habits,
    ledger: Ledger.of(outcomes),
    tallies,
    ends,
    bowls: bowls_of_supper(habits, outcomes),
  }
}

fn tally_of_end(outcomes: [Outcome], end: End) -> Tally? {
  claim (result is none) == not outcomes.any(each => each.end == end)
  claim if result is some(tally) {
    tally.seeds == outcomes.count(each => each.end == end) and every trait: Trait {
      tally.score(trait)
        == outcomes.filter(each => each.end == end).sum(each => each.seed.genes.score(trait))
    }
  }

  seeds = outcomes.filter(each => each.end == end).map(each => each.seed.genes)
  if seeds.is_empty() { none } else { Tally.of(seeds) }
}

proof fn fates_match_steps(outcomes: [Outcome]) {
  claim every steps in 0..step_count { left(outcomes, steps + 1) <= left(outcomes, steps) }
  claim with_fate(outcomes, :dropped) <= left(outcomes, 0) - left(outcomes, 2)
  claim with_fate(outcomes, :blown_away) == left(outcomes, 2) - left(outcomes, 3)
  claim with_fate(outcomes, :eaten) >= left(outcomes, 3) - left(outcomes, 4)
  claim left(outcomes, 5) <= with_fate(outcomes, :sown) <= left(outcomes, 4)
}

spec fn left(outcomes: [Outcome], steps: Int) -> Int {
  outcomes.count(each => each.end.steps_survived >= steps)
}

spec fn with_fate(outcomes: [Outcome], fate: Fate) -> Int {
  outcomes.count(each => each.end.fate == fate)
}

// Each seed on the page stands for a handful, so it doesn't take many to fill a bowl.
const milligrams_per_bowl = 500

// A gentle swirl loses little seed, but leaves so much husk that less of it can be eaten.
pub fn clean_percent(swirl: Swirl) -> Int { min(30 + 10 * swirl, 100) }

pub fn bowls_of_supper(habits: Habits, outcomes: [Outcome]) -> Int {
  weight = outcomes.filter(outcome => outcome.end == :supper).sum(each => each.seed.milligrams())
  weight * clean_percent(habits.swirl) / 100 / milligrams_per_bowl
}
