import ./samples { genes_with, lucky, seed_with }

test "a seed is green until its day, and then a loose head drops it sooner" {
  luck = Luck { ..lucky, ripening: 500, shedding: 100 }
  loose = seed_with(genes_with(lateness: 2), luck)
  tight = seed_with(genes_with(grip: 8, lateness: 2), luck)
  expect loose.ripe_day() == 10
  expect loose.lost_to_timing(9) == :green
  expect loose.lost_to_timing(10) is none and loose.lost_to_timing(12) is none
  expect loose.lost_to_timing(13) == :shed
  expect tight.lost_to_timing(30) is none
}

test "a stick misses what holds on, and a sickle spills what's loose" {
  luck = Luck { ..lucky, gathering: 200 }
  loose = seed_with(genes_with(grip: 0), luck)
  tight = seed_with(genes_with(grip: 8), luck)
  expect loose.lost_to_gathering(:beat) is none and tight.lost_to_gathering(:beat) == :clung
  expect loose.lost_to_gathering(:cut) == :spilled and tight.lost_to_gathering(:cut) is none
}

test "a swirl takes light, bristly seed first, and a still tray loses nothing" {
  luck = Luck { ..lucky, wind: 144 }
  light = seed_with(genes_with(bristles: 8), luck)
  expect not light.is_blown_by(2) and light.is_blown_by(3)
  expect not seed_with(genes_with(plumpness: 8), luck).is_blown_by(10)
  expect not seed_with(genes_with(bristles: 8), Luck { ..lucky, wind: 0 }).is_blown_by(0)
}

test "birds reach only shallow seed, and depth stops small or thick-coated seed" {
  unlucky = Luck { ..lucky, birds: 0, waking: 100, climbing: 100 }
  plump = seed_with(genes_with(plumpness: 8), unlucky)
  expect plump.lost_to_sowing(2) == :pecked
  expect plump.lost_to_sowing(3) is none and plump.lost_to_sowing(8) is none
  expect seed_with(genes_with(), unlucky).lost_to_sowing(3) == :smothered
  expect seed_with(genes_with(plumpness: 8, coat: 5), unlucky).lost_to_sowing(3) == :asleep
}

test "every seed is ripe by the last day" (seed: Seed) { expect seed.lost_to_timing(30) != :green }
