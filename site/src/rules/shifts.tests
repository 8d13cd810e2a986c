import ./samples { cutting, genes_with, outcome, season_of }

test "a tie goes to the earlier step" {
  records = [season_of(cutting, [(:shed, 1), (:blown, 3), (:sprouted, 5)])]
  expect total_shift(records, :timing, :grip) == total_shift(records, :swirling, :grip)
  expect strongest_step(records, :grip) == :timing
}

test "the trait that changed most may have fallen" {
  outcomes = [outcome(:blown, genes_with(bristles: 8)), outcome(:sprouted, genes_with(grip: 3))]
  expect most_changed([Record.of(cutting, outcomes)]) == :bristles
}
