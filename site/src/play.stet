// The game's state, and everything that changes it.
import ./rules/garden { Garden }
import ./rules/habits { Habits }
import ./rules/harvest

pub var garden = Garden(u32(Random.below(1_000_000_000)))
pub var habits = Habits {}

live crop = @garden.crop()

// What would become of each seed with the habits as they are now, in the order of their places.
pub live outcomes = harvest.handle(@crop, @habits).sorted_by(outcome => outcome.seed.place)

pub live season = @garden.records.size + 1

pub fn choose(wanted: Habits) { @habits = wanted }
