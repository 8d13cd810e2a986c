// Holds the game, and times its steps. Whatever changes the diary ends by asking for a save.
import ./hand
import ./rules/diary { Diary }
import ./rules/game { Game }
import ./rules/garden { Garden }
import ./rules/habits { Habits }
import ./rules/harvest
import ./rules/other { Plan }
import ./saving

var game = saved_game(saving.known)

// How much of the scene's step has played out, from 0 to 1.
pub var progress = 0.0

// Whether the seasons are going by on their own.
pub var is_repeating = false

pub live garden = @game.garden
pub live habits = @game.habits
pub live scene = @game.scene
pub live is_working = @game.is_working
pub live other_patch = @game.other
pub live is_other_behind = @game.is_other_behind()
pub live settled_as = @game.settled_as()
pub live outcomes = @game.outcomes()
pub live season = @garden.records.size + 1
pub live is_bare = @scene == :spring and harvest.count_of(@outcomes, :sprouted) == 0

pub live shared = saving.shared_save(diary_with_plan, on.merge: follow_save(value))

// Each season that's recorded has been saved, or is being, unless the browser refused.
// A claim can't read local storage, so app.tests checks what's really there.
tested claim if not @garden.records.is_empty() and not @shared.is_unsaved {
  saving.known is some(diary) and diary.begins_with(Diary.of(@garden))
}

// So has the plan for any other patch.
tested claim if @other_patch is some(patch) and not @shared.is_unsaved {
  saving.known?.other == patch.plan
}

pub fn diary_without_plan() -> Diary { Diary.of(@game.garden) }
fn diary_with_plan() -> Diary { Diary.of(@garden, other: @other_patch?.plan) }

pub fn choose(wanted: Habits) { @game.choose(wanted) }

// Begins the scene's step. If that's already playing out, this skips to its end.
pub fn proceed() {
  if @is_repeating { return }
  if @is_working or @scene == :spring or prefers_stillness() {
    next_scene()
  } else {
    @game.begin_step()
  }
}

pub fn prefers_stillness() -> Bool { Window.matches_media("(prefers-reduced-motion: reduce)") }

fn next_scene() {
  if @game.next_scene() { @shared.save() }
  @progress = 0.0
}

fn wild_garden() -> Garden { Garden(u32(Random.below(1_000_000_000))) }

fn saved_game(diary: Diary?, grown: Garden? = none) -> Game {
  var loaded = Game(diary?.replay(grown) else wild_garden())
  loaded.plan_other(diary?.other)
  loaded
}

// If other tabs have changed only the other patch, the season that's under way here goes on.
fn follow_save(merged: Diary?) {
  if merged is some(diary) and diary.has_seasons_of(diary_without_plan()) {
    @game.plan_other(diary.other)
  } else {
    take_up(saved_game(merged, grown: @garden))
  }
}

fn take_up(next: Game) {
  @game = next
  @is_repeating = false
  @progress = 0.0
}

pub fn start_over(given_up: Diary) {
  proved require given_up == Diary.of(@game.garden)

  take_up(Game(wild_garden()))
  @shared.save()
}

const step_milliseconds = 3600.0

task play_out_step {
  run while @is_working
  restart on @scene

  start = await Window.next_frame()
  var elapsed = 0.0
  while elapsed < step_milliseconds {
    @progress = elapsed / step_milliseconds
    elapsed = await Window.next_frame() - start
  }

  next_scene()
}

// Lets the seasons go by with the habits as they are, until the next specimen is pressed.
pub fn start_repeating() {
  if @garden.is_finished() { return }
  @is_repeating = true
  repeat_season()
}

pub fn stop_repeating() { @is_repeating = false }

fn repeat_season() {
  pressing = @garden.next_pressing()
  has_come_up = @game.finish_season()
  if has_come_up { @shared.save() }
  @progress = 0.0
  if not has_come_up or @garden.records.size == pressing { stop_repeating() }
}

// The seasons wait for a drag to end, since it may turn out to be a scroll.
task repeat_seasons {
  run while @is_repeating and not hand.is_dragging

  loop {
    await sleep(400ms)
    repeat_season()
  }
}

// Sets up, changes or removes the other patch.
pub fn plan_other(wanted: Plan?) {
  // The save merges too, but after the change, which another tab's new patch would then discard.
  @shared.merge_heard_saves()
  @game.plan_other(wanted)
  @shared.save()
}

const seasons_at_a_time = 3

// It catches up a little at a time, so that the page can be used meanwhile.
task grow_other {
  run while @is_other_behind

  loop {
    await sleep(10ms)
    for _ in 0..seasons_at_a_time { @game.grow_other() }
  }
}
