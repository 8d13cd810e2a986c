import ./samples { genes_with, outcome }

test "a record has each fate's count, and each step's shift" {
  record = Record.of(Habits {}, [
    outcome(:shed, genes_with(grip: 0)),
    outcome(:green, genes_with(grip: 0)),
    outcome(:spilled, genes_with(grip: 2)),
    outcome(:blown, genes_with(grip: 8)),
    outcome(:supper, genes_with(grip: 4)),
    outcome(:pecked, genes_with(grip: 2)),
    outcome(:asleep, genes_with(grip: 2)),
    outcome(:sprouted, genes_with(grip: 6)),
  ])
  expect record.ledger == Ledger { dropped: 2, blown_away: 1, eaten: 3, sown: 2 }
  expect record.tallies.map(tally => tally.seeds) == [8, 6, 5, 4, 3, 1]

  // The mean score goes 3, 4, 4.4, 3.5, 3.33 and 6, and one gene is 12.5 points.
  expect Step.all.map(step => record.shift(step, :grip)) == [12_500, 5000, -11_250, -2084, 33_334]
  expect Step.all.all(step => record.shift(step, :coat) == 0)

  // Each of the sowing's two losses did half of its shift.
  expect [End.pecked, End.asleep, End.smothered].map(loss => record.push(:sowing, loss, :grip))
    == [16_666, 16_666, 0]
  expect record.push(:swirling, :blown, :grip) == -11_250
}

test "supper is what the household eats, less the husk" {
  plump = genes_with(plumpness: 7)
  outcomes = List.filled(125, outcome(:supper, plump)) + List.filled(50, outcome(:pecked, plump))
  expect bowls_of_supper(Habits { swirl: 0 }, outcomes) == 3
  expect bowls_of_supper(Habits { swirl: 7 }, outcomes) == 10
  expect bowls_of_supper(Habits { swirl: 10 }, outcomes) == 10
}
