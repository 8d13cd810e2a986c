// The game's state, and everything that changes it.
import ./rules/garden { Garden }
import ./rules/habits { Habits }
import ./rules/harvest
import ./rules/scene { Scene }

pub var garden = Garden(u32(Random.below(1_000_000_000)))
pub var habits = Habits {}
pub var scene = Scene.field

live crop = @garden.crop()

// What would become of each seed with the habits as they are now, in the order of their places.
pub live outcomes = harvest.handle(@crop, @habits).sorted_by(outcome => outcome.seed.place)

pub live season = @garden.records.size + 1
pub live is_bare = @scene == :spring and harvest.count_of(@outcomes, :sprouted) == 0

pub fn choose(wanted: Habits) { @habits = @scene.revise(@habits, wanted) }

pub fn proceed() {
  // A season in which nothing came up isn't kept, so its field comes round again.
  if @scene == :spring { _ = @garden.play(@habits) }
  @scene = @scene.next()
}
