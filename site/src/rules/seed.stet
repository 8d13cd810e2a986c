// One seed's journey through a season: the steps, the risks that it runs in each, and its end.
import random { Rng }
import ./genes { Genes, genes_per_trait }
import ./habits { Day, Depth, Habits, Swirl, Tool }

// The steps of a season, in order. The gardener has a habit for each but the scoop, which is blind.
pub type Step = timing | gathering | swirling | scooping | sowing

pub const step_count = 5

pub type Fate = dropped | blown_away | eaten | sown

// Just what became of a seed. `steps_survived` counts from the start of the season.
pub table End | steps_survived: Int | fate: Fate {
  shed        | 0                   | :dropped
  green       | 0                   | :eaten
  spilled     | 1                   | :dropped
  clung       | 1                   | :eaten
  blown       | 2                   | :blown_away
  supper      | 3                   | :eaten
  pecked      | 4                   | :eaten
  asleep      | 4                   | :sown
  smothered   | 4                   | :sown
  sprouted    | 5                   | :sown
}

// A risk in thousandths comes true for a seed whose roll is below it.
pub type Roll = Int where 0 <= it < 1000

// A seed's rolls are made when it's set, and not when it's handled. So the page can show what any
// habit would do, and a harder swirl blows away the same seeds as a gentler one, and then some.
pub data Luck {
  ripening: Roll,
  shedding: Roll,
  gathering: Roll,
  wind: Roll,
  birds: Roll,
  waking: Roll,
  climbing: Roll,
}

pub fn Luck.roll(edit rng: Rng) -> Luck {
  Luck {
    ripening: rng.below(1000),
    shedding: rng.below(1000),
    gathering: rng.below(1000),
    wind: rng.below(1000),
    birds: rng.below(1000),
    waking: rng.below(1000),
    climbing: rng.below(1000),
  }
}

// `place` numbers the seeds of a crop a head at a time, which says where each one grew.
pub data Seed { genes: Genes, luck: Luck, place: Size }

fn Seed.looseness(self) -> Int { genes_per_trait - @genes.score(:grip) }
fn Seed.lightness(self) -> Int { genes_per_trait - @genes.score(:plumpness) }

pub fn Seed.ripe_day(self) -> Int { @genes.score(:lateness) + @luck.ripening * 16 / 1000 }

// The longer that a ripe seed waits in a loose head, the likelier it is to fall.
pub fn Seed.is_shed_by(self, day: Day) -> Bool {
  @luck.shedding < (day - @ripe_day()) * (1 + 5 * @looseness())
}

pub fn Seed.lost_to_timing(self, day: Day) -> End? {
  if day < @ripe_day() { return :green }
  if @is_shed_by(day) { :shed } else { none }
}

// A stick only gets what comes loose, and a sickle only gets what holds on.
pub fn Seed.lost_to_gathering(self, tool: Tool) -> End? {
  match tool {
    :beat if @luck.gathering < 30 + 95 * @genes.score(:grip) => :clung
    :cut if @luck.gathering < 30 + 50 * @looseness() => :spilled
    else => none
  }
}

// The wind takes light seeds, and bristles act as sails.
pub fn Seed.is_blown_by(self, swirl: Swirl) -> Bool {
  @luck.wind < swirl * (3 * @lightness() + 6 * @genes.score(:bristles))
}

// Birds find what's near the surface. They like it plump, smooth and thin in the coat.
pub fn Seed.is_pecked_at(self, depth: Depth) -> Bool {
  appeal =
    170 + 8 * @genes.score(:plumpness) - 12 * @genes.score(:bristles) - 8 * @genes.score(:coat)
  @luck.birds < max(3 - depth, 0) * appeal
}

// A thick coat sleeps through the spring, more so in cold, deep soil. And a seedling has only its
// seed to live on until it reaches the light.
pub fn Seed.lost_to_sowing(self, depth: Depth) -> End? {
  if @is_pecked_at(depth) { return :pecked }
  if @luck.waking < @genes.score(:coat) * (10 + 5 * depth) { return :asleep }
  if @luck.climbing < max(depth - 2, 0) * 13 * @lightness() { :smothered } else { none }
}

// What the seed was lost to on its way to the clean heap, or none if it gets there.
pub fn Seed.lost_before_heap(self, habits: Habits) -> End? {
  if @lost_to_timing(habits.day) is some(end) { return end }
  if @lost_to_gathering(habits.tool) is some(end) { return end }
  if @is_blown_by(habits.swirl) { :blown } else { none }
}

// What one step would do to a seed that reached it. The scoop goes by a seed's place in the heap,
// and by nothing about the seed itself.
pub spec fn Seed.lost_to(self, step: Step, habits: Habits) -> End? {
  match step {
    :timing => @lost_to_timing(habits.day)
    :gathering => @lost_to_gathering(habits.tool)
    :swirling => if @is_blown_by(habits.swirl) { :blown } else { none }
    :scooping => none
    :sowing => @lost_to_sowing(habits.depth)
  }
}

pub fn Seed.milligrams(self) -> Int { 12 + 4 * @genes.score(:plumpness) }
