// The game's state, and everything that changes it.
import ./rules/garden { Garden }
import ./rules/habits { Habits }
import ./rules/harvest
import ./rules/scene { Scene }

pub var garden = Garden(u32(Random.below(1_000_000_000)))
pub var habits = Habits {}
pub var scene = Scene.field

// How much of the scene's step has played out, from 0 to 1, or none if it hasn't been begun.
pub var progress: F64? = none

pub live is_working = @progress is not none

// Once a step has begun, its habit is as settled as it will be in the next scene.
pub live settled_as = if @is_working { @scene.next() } else { @scene }

live crop = @garden.crop()

// What would become of each seed with the habits as they are now, in the order of their places.
pub live outcomes = harvest.handle(@crop, @habits).sorted_by(outcome => outcome.seed.place)

pub live season = @garden.records.size + 1
pub live is_bare = @scene == :spring and harvest.count_of(@outcomes, :sprouted) == 0

pub fn choose(wanted: Habits) { @habits = @settled_as.revise(@habits, wanted) }

// Begins the scene's step. If that's already playing out, this skips to its end.
pub fn proceed() {
  if @is_working or @scene == :spring or prefers_stillness() {
    next_scene()
  } else {
    @progress = 0.0
  }
}

pub fn prefers_stillness() -> Bool { Window.matches_media("(prefers-reduced-motion: reduce)") }

fn next_scene() {
  // A season in which nothing came up isn't kept, so its field comes round again.
  if @scene == :spring { _ = @garden.play(@habits) }
  @scene = @scene.next()
  @progress = none
}

const step_milliseconds = 3600.0

task play_out_step {
  run while @is_working
  restart on @scene

  start = await Window.next_frame()
  var elapsed = 0.0
  while elapsed < step_milliseconds {
    @progress = elapsed / step_milliseconds
    elapsed = await Window.next_frame() - start
  }

  next_scene()
}
