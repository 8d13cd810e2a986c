// The game's state, and everything that changes it.
import storage
import ./rules/diary { Diary }
import ./rules/garden { Garden }
import ./rules/habits { Habits }
import ./rules/harvest
import ./rules/scene { Scene }

live saved = storage.slot<Diary?>("garden", none, on.outside_change: take_up(saved_garden()))

pub var garden = saved_garden()
pub var habits = last_habits(@garden)
pub var scene = Scene.field

// Whether the scene's step is playing out, and how much of it has, from 0 to 1.
pub var is_working = false
pub var progress = 0.0

// Whether the seasons are going by on their own.
pub var is_repeating = false

// Once a step has begun, its habit is as settled as it will be in the next scene.
pub live settled_as = if @is_working { @scene.next() } else { @scene }

live crop = @garden.crop()

// What would become of each seed with the habits as they are now, in the order of their places.
pub live outcomes = harvest.handle(@crop, @habits).sorted_by(outcome => outcome.seed.place)

pub live season = @garden.records.size + 1
pub live is_bare = @scene == :spring and harvest.count_of(@outcomes, :sprouted) == 0

pub fn choose(wanted: Habits) { @habits = @settled_as.revise(@habits, wanted) }

// Begins the scene's step. If that's already playing out, this skips to its end.
pub fn proceed() {
  if @is_repeating or @garden.is_finished() { return }
  if @is_working or @scene == :spring or prefers_stillness() {
    next_scene()
  } else {
    @is_working = true
  }
}

pub fn prefers_stillness() -> Bool { Window.matches_media("(prefers-reduced-motion: reduce)") }

fn next_scene() {
  // A season in which nothing came up isn't kept, so its field comes round again.
  if @scene == :spring { _ = close_season() }
  show(@scene.next())
}

fn show(next: Scene) {
  @scene = next
  @is_working = false
  @progress = 0.0
}

fn close_season() -> Bool {
  if not @garden.play(@habits) { return false }
  @saved.set(Diary.of(@garden))
  true
}

fn wild_garden() -> Garden { Garden(u32(Random.below(1_000_000_000))) }
fn saved_garden() -> Garden { @saved.value?.replay() else wild_garden() }
fn last_habits(of: Garden) -> Habits { of.records.last()?.habits else Habits {} }

fn take_up(other: Garden) {
  @garden = other
  @habits = last_habits(other)
  @is_repeating = false
  show(:field)
}

pub fn start_over() {
  take_up(wild_garden())
  @saved.set(Diary.of(@garden))
}

const step_milliseconds = 3600.0

task play_out_step {
  run while @is_working
  restart on @scene

  start = await Window.next_frame()
  var elapsed = 0.0
  while elapsed < step_milliseconds {
    @progress = elapsed / step_milliseconds
    elapsed = await Window.next_frame() - start
  }

  next_scene()
}

// Lets the seasons go by with the habits as they are, until the next specimen is pressed.
pub fn start_repeating() {
  if @garden.is_finished() { return }
  @is_repeating = true
  repeat_season()
}

pub fn stop_repeating() { @is_repeating = false }

fn repeat_season() {
  pressing = @garden.next_pressing()
  has_come_up = close_season()
  show(if has_come_up { :field } else { :spring })
  if not has_come_up or @garden.records.size == pressing { stop_repeating() }
}

task repeat_seasons {
  run while @is_repeating

  loop {
    await sleep(400ms)
    repeat_season()
  }
}
