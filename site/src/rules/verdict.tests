import ./samples { genes_with, lucky, seed_with }
import ./seed { Luck }

test "a crop has to hold its seed and be plump" {
  expect Verdict.of(Tally.of([genes_with(grip: 5, plumpness: 5)])) == :crop
  expect Verdict.of(Tally.of([genes_with(grip: 8, plumpness: 4)])) == :tame_but_thin
  expect Verdict.of(Tally.of([genes_with(grip: 4, plumpness: 8)])) == :plump_but_wild
  expect Verdict.of(Tally.of([genes_with(grip: 4, plumpness: 4)])) == :wild
}

test "the closing figures are rounded to the nearest" {
  luck = Luck { ..lucky, shedding: 500 }
  loose = seed_with(genes_with(), luck)
  crop = [loose, loose, seed_with(genes_with(grip: 8, plumpness: 2), luck)]
  expect percent_shed(crop) == 67 and mean_milligrams(crop) == 15
}
