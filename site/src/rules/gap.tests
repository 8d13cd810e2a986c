import ./other { Plan }
import ./samples { beating, century, garden_7, grown_beside, season_of }

test "the parts add up to the gap, and none is larger than the named one" (
  before: Habits,
  after: [Habits; 2],
  habits: Habits,
) {
  set_time_limit(120s)
  mine = garden_7(century[..9] + [before, after[0], after[1]])
  for parting in 0..=mine.records.size by 10 {
    other = grown_beside(mine, Plan { parting, habits })
    for season in parting..=other.garden.records.size {
      for trait in Trait.all {
        gap = Gap.of(mine, other, season, trait)
        expect gap.parts.sum() == gap.size()
        expect gap.parts.map(part => part.abs()).max() == (gap.named?.part.abs() else 0)
      }
    }
  }
}

test "the largest part is named whichever way it goes, and a tie goes to the earlier step" {
  (parts, named) = each(
    ([0, 0, 0, 0, 0], none),
    ([0, 0, 0, 0, -1], some(Step.sowing)),
    ([3, -4, 2, 0, 3], some(Step.gathering)),
    ([1, 2, -5, 5, -5], some(Step.swirling)),
  )
  expect furthest_step(step => parts[Int(step)]) == named
}

fn handling_of(mine: [Habits], other: Habits, step: Step, trait: Trait) -> Handling {
  Handling.of(mine.map(habits => season_of(habits, [(:sprouted, 0)])), other, step, trait)
}

test "it's luck just where the step can't favor the trait, however differently it was taken" {
  other = Habits { day: 3, tool: :beat, swirl: 10, depth: 8 }
  favored = Step.all.map(step => {
    Trait.all
      .filter(trait => handling_of([Habits {}], other, step, trait) != :luck)
      .map(trait => trait.name)
      .join(" ")
  })

  expect favored == ["grip lateness", "grip", "plumpness bristles", "", "plumpness bristles coat"]
}

test "a step was handled alike only if its own setting was the same in every season" {
  (low, middle, high) =
    (Habits { swirl: 4, day: 30 }, Habits { swirl: 5 }, Habits { swirl: 6, day: 1 })
  expect handling_of([middle, Habits { depth: 8 }], Habits { day: 2 }, :swirling, :bristles)
    == :alike
  expect handling_of([middle, high, low, middle], middle, :swirling, :bristles)
    == :differently(least: low, most: high, other: middle)
  expect handling_of([Habits {}, beating], Habits {}, :gathering, :grip)
    == :differently(least: beating, most: Habits {}, other: Habits {})
}

test "my habits before the parting, and after the season that's compared, don't count" {
  mine = garden_7(List.filled(10, Habits { swirl: 9 }) + century[..10] + [Habits { swirl: 0 }])
  other = grown_beside(mine, Plan { parting: 10, habits: Habits { swirl: 10 } })
  expect Gap.of(mine, other, 20, :bristles).named?.handling
    == :differently(least: century[0], most: century[0], other: Habits { swirl: 10 })
}
