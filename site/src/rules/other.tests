import ./diary { Diary }
import ./samples { century, garden_7, genes_with, grown_beside, outcome, ruinous }
import ./seed { End }

test "the other patch is the garden that those habits would have grown from the seed" (
  number: u32,
  early: Habits,
  late: Habits,
  habits: Habits,
) {
  set_time_limit(120s)
  seasons = century[..9] + [early, late, Habits {}, late]
  mine = Diary { number, seasons }.replay()
  for parting in 0..=mine.records.size by 10 {
    other = grown_beside(mine, Plan { parting, habits })
    instead = seasons[..parting] + List.filled(mine.records.size - parting, habits)
    expect other.garden == Diary { number, seasons: instead }.replay()
    expect (other.death is none) == (other.garden.records.size == mine.records.size)
  }
}

test "with my own habits it's my own century, wherever it parts" {
  set_time_limit(120s)
  mine = garden_7(century)
  for parting in [0, 90] {
    expect grown_beside(mine, Plan { parting, habits: century[0] }).garden == mine
  }
}

test "it parts only at the wild grass or a pressed specimen, short of the last" {
  expect [-10, 0, 5, 10, 90, 100].filter(season => Parting.of(season) is not none) == [0, 10, 90]
  plan = Plan { parting: 10, habits: Habits {} }
  expect OtherPatch.parted_from(garden_7(century[..9]), plan) is none
  expect OtherPatch.parted_from(garden_7(century[..10]), plan)?.seasons() == 10
}

test "it dies out with its last season's seeds counted, and gets no second try" {
  mine = garden_7(century[..5])
  var other = grown_beside(mine, Plan { parting: 0, habits: ruinous })
  other.grow(mine)
  expect other.seasons() == 3 and other.garden.records.size == 2
  expect other.death == Death {
    ledger: Ledger { dropped: 3, blown_away: 0, eaten: 22, sown: 3 },
    bowls: 0,
    step: :sowing,
  }
}

test "it doesn't die out in a season that mine hasn't had" {
  mine = garden_7(century[..2])
  var other = grown_beside(mine, Plan { parting: 0, habits: ruinous })
  other.grow(mine)
  expect other.seasons() == 2 and other.death is none
}

fn last_step(ends: [End]) -> Step {
  Death.of(Habits {}, ends.map(end => outcome(end, genes_with()))).step
}

test "a death is put down to the step that took the last seed, and not the most" {
  expect last_step([:green, :shed]) == :timing
  expect last_step([:green, :clung, :green]) == :gathering
  expect last_step([:blown, :spilled, :spilled]) == :swirling
  expect last_step([:blown, :pecked, :supper, :blown]) == :sowing
}
