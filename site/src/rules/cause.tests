import ./samples { genes_with, outcome, season_of }

const cut = Habits { tool: :cut }
const beat = Habits { tool: :beat }

test "the step that moved the trait is named, and not the one that took the most seeds" {
  records = [season_of(cut, [(:shed, 4), (:shed, 4), (:shed, 4), (:spilled, 2), (:sprouted, 6)])]
  expect cause_of(records, :grip) == Cause { manner: :cutting, shift: 25_000 }
}

test "the furthest shift is named even when the others outweigh it" {
  // The mean score starts at 3, and the first three steps take it to 4, 5 and 3.5.
  records = [
    season_of(cut, [
      (:shed, 2), (:shed, 2), (:shed, 2), (:shed, 2), (:green, 1), (:green, 3),
      (:spilled, 3), (:spilled, 3), (:spilled, 3), (:blown, 8), (:sprouted, 3), (:sprouted, 4),
    ]),
  ]
  expect total_change(records, :grip) == 6250
  expect cause_of(records, :grip) == Cause { manner: :steady, shift: -18_750 }
}

test "shifts that cancel over the seasons don't count" {
  records = [
    season_of(cut, [(:spilled, 0), (:sprouted, 8)]),
    season_of(beat, [(:clung, 8), (:sprouted, 0)]),
    season_of(cut, [(:supper, 3), (:sprouted, 4)]),
  ]
  expect cause_of(records, :grip) == Cause { manner: :blind, shift: 6250 }
}

test "of two habits, the one that did the shifting is named, and not the commoner" {
  slight = season_of(cut, [(:spilled, 3), (:sprouted, 4)])
  records = [slight, season_of(beat, [(:clung, 8), (:sprouted, 0)]), slight]
  expect cause_of(records, :grip) == Cause { manner: :beating, shift: -37_500 }
}

test "a tie goes to the earlier step" {
  records = [season_of(cut, [(:shed, 1), (:blown, 3), (:sprouted, 5)])]
  expect total_shift(records, :timing, :grip) == total_shift(records, :swirling, :grip)
  expect strongest_step(records, :grip) == :timing
}

test "nothing is named where nothing moved" {
  expect cause_of([], :grip) is none
  expect cause_of([season_of(cut, [(:shed, 1), (:sprouted, 5)])], :coat) is none
}

test "the trait that changed most may have fallen" {
  outcomes = [outcome(:blown, genes_with(bristles: 8)), outcome(:sprouted, genes_with(grip: 3))]
  expect most_changed([Record.of(cut, outcomes)]) == :bristles
}

test "each manner begins where the page says" {
  expect [12, 13, 20, 21].map(day => Manner.of(Habits { day }, :timing))
    == [:early, :midsummer, :midsummer, :late]
  expect [3, 4, 6, 7].map(swirl => Manner.of(Habits { swirl }, :swirling))
    == [:gentle, :steady, :steady, :hard]
  expect [2, 3, 5, 6].map(depth => Manner.of(Habits { depth }, :sowing))
    == [:shallow, :middling, :middling, :deep]
}
