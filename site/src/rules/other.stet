// The other patch: what the player's grass would have become with other habits.
import json { Json }
import ./garden { Garden, same_habits_same_garden, season_count, seasons_per_pressing }
import ./habits { Habits }
import ./harvest { Outcome }
import ./record { Ledger, bowls_of_supper }
import ./seed { Step }

// The wild grass, or any specimen but the last.
pub type Parting = Int where 0 <= it < season_count and it % seasons_per_pressing == 0

// The other patch shares this many of the player's seasons, and then always has these habits.
pub data Plan { parting: Parting, habits: Habits }
pub Plan is Json

// A season in which nothing came up. `step` took its last seed.
pub data Death { ledger: Ledger, bowls: Int, step: Step }

fn Death.of(habits: Habits, outcomes: [Outcome]) -> Death {
  require outcomes.size > 0 and not outcomes.any(each => each.end == :sprouted)
  claim tells_of(result, habits, outcomes)

  furthest = outcomes.map(each => each.end.steps_survived).max() else panic("there are seeds")
  Death {
    ledger: Ledger.of(outcomes),
    bowls: bowls_of_supper(habits, outcomes),
    step: Step.all[furthest],
  }
}

// Every seed is counted, some seed reached the step that's named, and none got past it.
spec fn tells_of(death: Death, habits: Habits, outcomes: [Outcome]) -> Bool {
  death.ledger == Ledger.of(outcomes)
    and death.bowls == bowls_of_supper(habits, outcomes)
    and outcomes.any(each => each.end.steps_survived == Int(death.step))
    and every each in outcomes { each.end.steps_survived <= Int(death.step) }
}

// `garden` has the shared seasons too, but not the one in which it died out.
pub type OtherPatch {
  pub readonly plan: Plan,
  pub readonly garden: Garden,
  pub readonly death: Death?,
}
  claim @plan.parting <= @garden.records.size
  claim every season in @plan.parting..@garden.records.size {
    @garden.records[season].habits == @plan.habits
  }

  claim if @death is some(death) {
    tells_of(death, @plan.habits, harvest.handle(@garden.crop(), @plan.habits))
  }

// Returns none if the player's garden hasn't got as far as the parting.
pub fn OtherPatch.parted_from(mine: Garden, plan: Plan) -> OtherPatch? {
  claim (result is none) == (plan.parting > mine.records.size)
  claim if result is some(other) {
    other.plan == plan and other.seasons() == plan.parting and other.is_beside(mine)
  }

  if plan.parting > mine.records.size { return none }
  OtherPatch { plan, garden: mine.rewound_to(plan.parting), death: none }
}

// This counts the season in which it died out.
pub fn OtherPatch.seasons(self) -> Int { @garden.records.size + Int(@death is not none) }

// It has the same luck as the player's garden and the same past, and it isn't ahead.
pub spec fn OtherPatch.is_beside(self, mine: Garden) -> Bool {
  @garden.number == mine.number
    and @garden.wild == mine.wild
    and @seasons() <= mine.records.size
    and every season in 0..@plan.parting { @garden.records[season] == mine.records[season] }
}

// Whether it has a specimen of its own from this season.
pub fn OtherPatch.has_pressed(self, season: Int) -> Bool {
  @plan.parting < season <= @garden.records.size and season % seasons_per_pressing == 0
}

pub fn OtherPatch.is_behind(self, mine: Garden) -> Bool {
  claim result == (@death is none and @garden.records.size < mine.records.size)

  @death is none and @seasons() < mine.records.size
}

// Takes one more season, if it's behind. There's no second try at one in which nothing comes up.
pub fn OtherPatch.grow(edit self, mine: Garden) {
  claim @plan == old @plan
  claim if old @is_behind(mine) { @seasons() == old @seasons() + 1 } else { self == old self }
  claim if old @is_beside(mine) { @is_beside(mine) }

  if not @is_behind(mine) or @garden.play(@plan.habits) { return }
  @death = Death.of(@plan.habits, harvest.handle(@garden.crop(), @plan.habits))
}

// Take any garden that has my number, and was played with my habits up to the parting and the
// plan's from then on. The other patch is that garden, seed for seed.
pub proof fn is_what_might_have_been(other: OtherPatch, mine: Garden, instead: Garden) {
  require other.is_beside(mine)
  require instead.number == mine.number and instead.records.size == other.garden.records.size
  require every season, record in instead.records {
    record.habits
      == if season < other.plan.parting { mine.records[season].habits } else { other.plan.habits }
  }

  claim other.garden == instead

  same_habits_same_garden(other.garden, instead)
}
