// A patch of grass, and the record of every season that it has been through.
import random
import ./genes { Genes, Trait, genes_per_trait, seeds_per_head }
import ./habits { Habits }
import ./harvest { Outcome, scoop_size }
import ./record { Record, Tally }
import ./seed { Seed, step_count }

pub const season_count = 100

// A specimen is pressed whenever this many more seasons are over.
pub const seasons_per_pressing = 10

const wild_plants = 90

// `number` decides all of a garden's luck, so the same habits always give the same garden.
pub type Garden {
  pub readonly number: u32,
  pub readonly wild: Tally,
  pub readonly plants: List<Genes>,
  pub readonly records: List<Record>,
  // The plants that bore each recorded season's crop, so that going back takes no growing.
  parents: List<List<Genes>>,
}
  claim 1 <= @plants.size <= scoop_size
  claim @records.size <= season_count and @parents.size == @records.size

  // The last tally is of the plants that are standing now.
  claim @tally_after(@records.size) == Tally.of(@plants)

  // No trait moves between one season's sowing and the next one's crop.
  claim every season, record in @records { is_multiplied(record.crop(), @tally_after(season)) }

  // What's claimed of the standing plants held for those of each earlier season.
  claim every season, plants in @parents {
    1 <= plants.size <= scoop_size and @tally_after(season) == Tally.of(plants)
  }

  // It began as its number's wild grass, and each season follows from the one before.
  claim @plants_after(0) == wild_grass(@number)
  claim every season, record in @records {
    is_season(crop_of(@number, season, @parents[season]), record, @plants_after(season + 1))
  }

spec fn is_season(crop: [Seed], record: Record, seedlings: [Genes]) -> Bool {
  outcomes = harvest.handle(crop, record.habits)
  outcomes.any(each => each.end == :sprouted)
    and record == Record.of(record.habits, outcomes)
    and seedlings == harvest.survivors(outcomes, step_count)
}

spec fn Garden.plants_after(self, season: Int) -> [Genes] {
  if season < @parents.size { @parents[season] } else { @plants }
}

pub spec fn is_multiplied(crop: Tally, plants: Tally) -> Bool {
  crop.seeds == plants.seeds * seeds_per_head
    and every trait: Trait { crop.score(trait) == plants.score(trait) * seeds_per_head }
}

pub fn Garden.new(number: u32) -> Garden {
  claim result.number == number and result.records.is_empty()

  plants = wild_grass(number)
  Garden { number, wild: Tally.of(plants), plants, records: [], parents: [] }
}

fn wild_grass(number: u32) -> List<Genes> {
  var rng = random.stream(number, 0)
  List.filled_by(wild_plants, _ => Genes.wild(edit rng))
}

// The garden as it was after this many seasons.
pub fn Garden.rewound_to(self, season: Int) -> Garden {
  require 0 <= season <= @records.size
  claim result.number == @number and result.wild == @wild and result.records == @records[..season]

  Garden {
    number: @number,
    wild: @wild,
    plants: if season < @parents.size { @parents[season] } else { @plants },
    records: @records[..season],
    parents: @parents[..season],
  }
}

pub fn Garden.is_finished(self) -> Bool { @records.size == season_count }

pub fn Garden.next_pressing(self) -> Int {
  (@records.size / seasons_per_pressing + 1) * seasons_per_pressing
}

// The plants that came up from a season's sowing. Season 0 is the wild grass.
pub fn Garden.tally_after(self, season: Int) -> Tally {
  require 0 <= season <= @records.size

  if season == 0 { @wild } else { @records[season - 1].seedlings() }
}

// The seeds on the plants that are standing now.
pub fn Garden.crop(self) -> List<Seed> { crop_of(@number, @records.size, @plants) }

fn crop_of(number: u32, seasons_done: Size, plants: [Genes]) -> List<Seed> {
  var rng = random.stream(number, seasons_done + 1)
  harvest.grow_crop(plants, edit rng)
}

// Plays a season. If nothing would come up, or it's past the last one, this changes nothing and
// returns false.
pub fn Garden.play(edit self, habits: Habits) -> Bool {
  spec outcomes = harvest.handle(old @crop(), habits)
  claim result == (not old @is_finished() and outcomes.any(each => each.end == :sprouted))
  claim if not result { identical(self, old self) }
  claim @number == old @number and @wild == old @wild

  // The new plants are just the seeds that came up, and the new record is of these same seeds.
  claim if result {
    @plants == outcomes.filter(each => each.end == :sprouted).map(each => each.seed.genes)
      and @records == old @records + [Record.of(habits, outcomes)]
  }

  // A gene that the patch has lost never comes back.
  claim has_nothing_new(@plants, old @plants)

  if @is_finished() { return false }
  crop = @crop()
  handled = harvest.handle(crop, habits)
  if not handled.any(outcome => outcome.end == :sprouted) { return false }
  (record, seedlings) = close_season(@plants, crop, habits, handled)
  @records.push(record)
  @parents.push(replace(edit @plants, seedlings))
  true
}

// A garden is decided by its number and its habits, however it was come by.
pub proof fn same_habits_same_garden(a: Garden, b: Garden) {
  require a.number == b.number and a.records.size == b.records.size
  require every season, record in a.records { record.habits == b.records[season].habits }
  claim a == b

  same_until(a, b, a.records.size)
}

proof fn same_until(a: Garden, b: Garden, seasons: Int) {
  require a.number == b.number and 0 <= seasons <= min(a.records.size, b.records.size)
  require every season in 0..seasons { a.records[season].habits == b.records[season].habits }
  claim every season in 0..=seasons { a.plants_after(season) == b.plants_after(season) }
  claim every season in 0..seasons { a.records[season] == b.records[season] }
  decreases seasons

  if seasons > 0 { same_until(a, b, seasons - 1) }
}

fn close_season(
  plants: [Genes],
  crop: [Seed],
  habits: Habits,
  outcomes: [Outcome],
) -> (Record, List<Genes>) {
  proved require plants.size > 0 and harvest.is_crop_of(crop, plants)
  proved require outcomes.map(outcome => outcome.seed) == crop
  proved require outcomes.any(outcome => outcome.end == :sprouted)
  claim result == (Record.of(habits, outcomes), harvest.survivors(outcomes, step_count))
  claim result.1.size > 0 and result.0.seedlings() == Tally.of(result.1)
  claim is_multiplied(result.0.crop(), Tally.of(plants))
  claim has_nothing_new(result.1, plants)

  prove harvest.survivors(outcomes, 0) == crop.map(seed => seed.genes)
  prove every trait: Trait {
    Tally.of(harvest.survivors(outcomes, 0)).score(trait)
      == crop.sum(seed => seed.genes.score(trait))
  }

  prove every trait: Trait {
    every gene in 0..genes_per_trait {
      if harvest.survivors(outcomes, step_count).any(plant => plant.has(trait, gene)) {
        plants.any(plant => plant.has(trait, gene))
      }
    }
  } by {
    gene_is_inherited(plants, crop, outcomes, trait, gene)
  }

  (Record.of(habits, outcomes), harvest.survivors(outcomes, step_count))
}

spec fn has_nothing_new(seedlings: [Genes], plants: [Genes]) -> Bool {
  every trait: Trait {
    every gene in 0..genes_per_trait {
      if seedlings.any(plant => plant.has(trait, gene)) {
        plants.any(plant => plant.has(trait, gene))
      }
    }
  }
}

// A gene in a seedling was in the crop, and so it was in one of the crop's plants.
proof fn gene_is_inherited(
  plants: [Genes],
  crop: [Seed],
  outcomes: [Outcome],
  trait: Trait,
  gene: Int,
) {
  require 0 <= gene < genes_per_trait
  require crop.count(seed => seed.genes.has(trait, gene))
    == plants.count(plant => plant.has(trait, gene)) * seeds_per_head
  require outcomes.size == crop.size and every i, outcome in outcomes { outcome.seed == crop[i] }
  claim if harvest.survivors(outcomes, step_count).any(plant => plant.has(trait, gene)) {
    plants.any(plant => plant.has(trait, gene))
  }
}
