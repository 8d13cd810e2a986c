// A garden with a season under way. The page keeps one of these, so the claims here hold for
// whatever a handler does to it.
import ./garden { Garden }
import ./habits { Habits }
import ./harvest { Outcome }
import ./other { OtherPatch, Plan }
import ./record { Record }
import ./scene { Scene }
import ./seed { Seed }

pub type Game {
  pub readonly garden: Garden,
  pub readonly habits: Habits,
  pub readonly scene: Scene,
  // Whether the scene's step is playing out.
  pub readonly is_working: Bool,
  pub readonly other: OtherPatch?,
  // This is kept so that it needn't be grown again whenever a habit changes.
  crop: List<Seed>,
}
  claim @crop == @garden.crop()
  claim not (@is_working and @scene == :spring)

  // After the last season, there's only the field to look at.
  claim if @garden.is_finished() { @scene == :field and not @is_working }

  // A habit whose step has begun can't be changed.
  claim every method { keeps_habits(old self, self) }

  // Nor can a step be taken back, unless nothing came up and the season is to be tried again.
  claim every method {
    if @garden == old @garden and @steps_begun() < old @steps_begun() {
      old @scene == :spring and not comes_up(old self)
    }
  }

  // So a seed that the player has seen lost stays lost in just that way, until the season is over.
  claim every method {
    if @garden == old @garden { keeps_losses(old self, self) }
  }

  // The garden changes only by recording the season that the player was watching.
  claim every method { @garden == old @garden or has_recorded(old self, self) }

  // The other patch shares the garden's past up to the parting, and is never ahead.
  claim if @other is some(patch) { patch.is_beside(@garden) }

  // It gains a season whenever the garden does, and otherwise changes only by itself.
  claim every method {
    if @garden != old @garden {
      keeps_pace(old @other, @other)
    } else {
      @other == old @other or is_same_play(old self, self)
    }
  }

spec fn keeps_pace(before: OtherPatch?, after: OtherPatch?) -> Bool {
  was = before else return after is none
  now = after else return false
  if was.death is none {
    now.plan == was.plan and now.seasons() == was.seasons() + 1
  } else {
    now == was
  }
}

// Whether the player has the same garden and habits, and is at the same place in the same season.
spec fn is_same_play(before: Game, after: Game) -> Bool {
  after.garden == before.garden
    and after.habits == before.habits
    and after.scene == before.scene
    and after.is_working == before.is_working
    and after.crop == before.crop
}

// The season's seeds and their ends, which `outcomes` gives to the page in another order.
spec fn Game.watched(self) -> [Outcome] { harvest.handle(@crop, @habits) }

spec fn Game.steps_begun(self) -> Int {
  match @scene {
    :field => if @is_working { 2 } else { 0 }
    :tray => if @is_working { 4 } else { 2 }
    :soil => if @is_working { 5 } else { 4 }
    :spring => 5
  }
}

spec fn keeps_habits(before: Game, after: Game) -> Bool {
  (begun, was, now) = (before.steps_begun(), before.habits, after.habits)
  (if begun >= 1 { now.day == was.day })
    and (if begun >= 2 { now.tool == was.tool })
    and (if begun >= 3 { now.swirl == was.swirl })
    and (if begun >= 5 { now.depth == was.depth })
}

spec fn keeps_losses(before: Game, after: Game) -> Bool {
  (was, now) = (before.watched(), after.watched())
  every i, outcome in was {
    if min(outcome.end.steps_survived, now[i].end.steps_survived) < before.steps_begun() {
      now[i] == outcome
    }
  }
}

spec fn comes_up(game: Game) -> Bool { game.watched().any(each => each.end == :sprouted) }

spec fn has_recorded(before: Game, after: Game) -> Bool {
  watched = before.watched()
  seedlings = watched.filter(each => each.end == :sprouted).map(each => each.seed.genes)
  comes_up(before)
    and after.garden.number == before.garden.number
    and after.garden.wild == before.garden.wild
    and after.garden.records == before.garden.records + [Record.of(before.habits, watched)]
    and after.garden.plants == seedlings
    and after.steps_begun() == 0
}

// Begins the garden's next season, with the habits of its last.
pub fn Game.new(take garden: Garden) -> Game {
  claim result.garden == garden and result.steps_begun() == 0 and result.other is none

  habits = garden.records.last()?.habits else Habits {}
  crop = garden.crop()
  Game { garden, habits, scene: :field, is_working: false, other: none, crop }
}

// What would become of each seed with the habits as they are now, in the order of their places.
pub fn Game.outcomes(self) -> List<Outcome> {
  claim is_permutation(result, @watched())
  claim every i in 1..result.size { result[i - 1].seed.place <= result[i].seed.place }

  harvest.handle(@crop, @habits).sorted_by(outcome => outcome.seed.place)
}

// Once a step has begun, its habit is as settled as it will be in the next scene.
pub fn Game.settled_as(self) -> Scene {
  claim result.steps_done == @steps_begun()

  if @is_working { @scene.next() } else { @scene }
}

pub fn Game.choose(edit self, wanted: Habits) {
  claim if @steps_begun() == 0 { @habits == wanted }
  claim if @steps_begun() < 3 { @habits.swirl == wanted.swirl }
  claim if @steps_begun() < 5 { @habits.depth == wanted.depth }
  claim @garden == old @garden and @scene == old @scene and @is_working == old @is_working

  @habits = @settled_as().revise(@habits, wanted)
}

// Spring has no step to play out.
pub fn Game.begin_step(edit self) {
  if @scene != :spring and not @garden.is_finished() { @is_working = true }
}

// Returns whether that ended a season which was recorded. One in which nothing came up isn't
// kept, so its field comes round again.
pub fn Game.next_scene(edit self) -> Bool {
  claim if not old @garden.is_finished() { @scene == (old @scene).next() and not @is_working }
  claim result == (old @scene == :spring and comes_up(old self))
  claim if result { has_recorded(old self, self) } else { @garden == old @garden }

  if @garden.is_finished() { return false }
  if @scene == :spring and @finish_season() { return true }
  @scene = @scene.next()
  @is_working = false
  false
}

// Takes every step that's left, and returns whether the season was recorded. If nothing came up,
// it stops at the bare spring.
pub fn Game.finish_season(edit self) -> Bool {
  claim result == (not old @garden.is_finished() and comes_up(old self))
  claim if result { has_recorded(old self, self) } else { @garden == old @garden }
  claim if not result and not @garden.is_finished() { @scene == :spring }
  claim @habits == old @habits

  if @garden.is_finished() { return false }
  has_come_up = @garden.play(@habits)
  if has_come_up {
    @crop = @garden.crop()
    if edit @other is some(patch) { patch.grow(@garden) }
  }

  @scene = if has_come_up { :field } else { :spring }
  @is_working = false
  has_come_up
}

// Sets up, changes or removes the other patch. There's none if its parting hasn't been reached.
pub fn Game.plan_other(edit self, wanted: Plan?) {
  claim is_same_play(old self, self)
  claim if wanted is some(plan) and plan.parting <= @garden.records.size {
    @other?.plan == plan
  } else {
    @other is none
  }

  if wanted == @other?.plan { return }
  @other = if wanted is some(plan) { OtherPatch.parted_from(@garden, plan) } else { none }
}

pub fn Game.is_other_behind(self) -> Bool { @other is some(patch) and patch.is_behind(@garden) }

// Brings the other patch one season nearer to the garden.
pub fn Game.grow_other(edit self) {
  claim is_same_play(old self, self)
  claim if old @is_other_behind() { keeps_pace(old @other, @other) } else { @other == old @other }

  if edit @other is some(patch) { patch.grow(@garden) }
}
