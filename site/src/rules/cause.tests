import ./diary { Diary }
import ./genes { Genes }
import ./habits { Habits }
import ./samples { beating, cutting, genes_with, mean_score, outcome, season_of }
import ./seed { End }
import ./shifts { total_change }

test "the step that moved the trait is named, and not the one that took the most seeds" {
  records = [
    season_of(cutting, [(:shed, 4), (:shed, 4), (:shed, 4), (:spilled, 2), (:sprouted, 6)]),
  ]
  expect cause_of(records, :grip)
    == Cause { manner: :cutting, shift: 25_000, reason: :loose_spilled }
}

test "the furthest shift is named even when the others outweigh it" {
  // The mean score starts at 3, and the first three steps take it to 4, 5 and 3.5.
  records = [
    season_of(cutting, [
      (:shed, 2), (:shed, 2), (:shed, 2), (:shed, 2), (:green, 1), (:green, 3),
      (:spilled, 3), (:spilled, 3), (:spilled, 3), (:blown, 8), (:sprouted, 3), (:sprouted, 4),
    ]),
  ]
  expect total_change(records, :grip) == 6250
  expect cause_of(records, :grip) == Cause { manner: :steady, shift: -18_750, reason: none }
}

test "shifts that cancel over the seasons don't count" {
  records = [
    season_of(cutting, [(:spilled, 0), (:sprouted, 8)]),
    season_of(beating, [(:clung, 8), (:sprouted, 0)]),
    season_of(cutting, [(:supper, 3), (:sprouted, 4)]),
  ]
  expect cause_of(records, :grip) == Cause { manner: :blind, shift: 6250, reason: none }
}

test "of two habits, the one that did the shifting is named, and not the commoner" {
  slight = season_of(cutting, [(:spilled, 3), (:sprouted, 4)])
  records = [slight, season_of(beating, [(:clung, 8), (:sprouted, 0)]), slight]
  expect cause_of(records, :grip)
    == Cause { manner: :beating, shift: -37_500, reason: :tight_clung }
}

test "a late harvest that still finds green seed is no matter of luck" {
  set_time_limit(120s)

  // The last seed ripens on day 23, and 158 were green in these ten seasons.
  records = Diary { number: 8, seasons: List.filled(90, Habits { day: 21 }) }.replay().records
  cause = cause_of(records[80..], :lateness) else panic("no cause")
  expect cause.manner == :late and cause.shift < 0 and cause.reason == :late_was_green
}

test "a reason isn't given for a loss that never happened" {
  // Nothing has fallen by day 3 in this garden, so the heads are tighter only by chance.
  records = Diary { number: 6, seasons: [Habits { day: 3, swirl: 1 }] }.replay().records
  expect records[0].met(:shed) is none
  cause = cause_of(records, :grip) else panic("no cause")
  expect cause.manner == :early and cause.shift > 0 and cause.reason is none
}

test "a reason isn't given for a loss that pushed the other way" {
  // The seed that never reached the light was plumper than the scoop as a whole. The seedlings are
  // plumper only because of which seeds happened to sleep.
  habits = Habits { day: 16, tool: :beat, swirl: 4, depth: 8 }
  records = Diary { number: 239, seasons: [habits] }.replay().records
  cause = cause_of(records, :plumpness) else panic("no cause")
  expect cause.manner == :deep and cause.shift > 0 and cause.reason is none
}

test "a loss is weighed over all of the habit's seasons" {
  // In each season it's the green seed that makes the heads tighter, whichever seed was shed.
  helped = season_of(cutting, [(:shed, 3), (:green, 0), (:sprouted, 8)])
  hindered = season_of(cutting, [(:shed, 8), (:green, 0), (:green, 0), (:sprouted, 8)])
  expect cause_of([helped, hindered], :grip)?.reason is none
  expect cause_of(List.filled(7, helped) + [hindered], :grip)?.reason == :loose_fell
}

type FewSeeds = List<(End, Genes)> where it.size <= 12

test "the seeds that a reason tells of really were as it says" (
  habits: Habits,
  seedling: Genes,
  others: FewSeeds,
) {
  outcomes = [outcome(:sprouted, seedling)] + others.map(((end, genes)) => outcome(end, genes))
  for trait in Trait.all {
    told = cause_of([Record.of(habits, outcomes)], trait)?.reason else continue
    given = mean_score(outcomes.filter(each => each.end.steps_survived >= Int(told.step)), trait)
    lost = mean_score(outcomes.filter(each => each.end == told.loss), trait)
    expect if told.is_rise { lost < given } else { lost > given }
  }
}

test "a habit isn't given the reason that belongs to another season's" {
  early = season_of(Habits { day: 5 }, [(:green, 0), (:sprouted, 8)])
  late = season_of(Habits { day: 25 }, [(:shed, 3), (:sprouted, 4)])
  expect cause_of([early, late], :grip) == Cause { manner: :early, shift: 56_250, reason: none }
}

test "nothing is named where nothing moved" {
  expect cause_of([], :grip) is none
  expect cause_of([season_of(cutting, [(:shed, 1), (:sprouted, 5)])], :coat) is none
}
