import random
import ./samples { genes_with, lucky, seed_with }

test "a seed is lost to the first step that it fails" {
  plain = genes_with(plumpness: 1)
  crop = [
    seed_with(plain, Luck { ..lucky, shedding: 0, gathering: 0 }),
    seed_with(plain, Luck { ..lucky, gathering: 0, wind: 0 }),
    seed_with(plain, Luck { ..lucky, wind: 0, climbing: 0 }),
    seed_with(plain, Luck { ..lucky, climbing: 0 }),
    seed_with(plain),
  ]
  outcomes = handle(crop, Habits {})
  expect outcomes.map(outcome => outcome.end) == [:shed, :spilled, :blown, :smothered, :sprouted]
  expect List.filled_by(6, steps => survivors(outcomes, steps).size) == [5, 4, 3, 2, 2, 1]
}

test "the scoop holds 120, and a lost seed takes no room in it" {
  spilled = seed_with(genes_with(), Luck { ..lucky, gathering: 0 })
  outcomes = handle(List.filled(5, spilled) + List.filled(123, seed_with(genes_with())), Habits {})
  expect outcomes.map(outcome => outcome.end)
    == List.filled(5, End.spilled) + List.filled(120, End.sprouted) + List.filled(3, End.supper)
}

test "a crop has each place once, and isn't in the order of its plants" {
  var rng = random.new(1)
  places = grow_crop(List.filled(3, genes_with()), edit rng).map(seed => Int(seed.place))
  expect places.sorted() == List.filled_by(42, i => i)
  expect places != places.sorted()
}

test "no plants bear no seed" (habits: Habits) {
  var rng = random.new(1)
  expect handle(grow_crop([], edit rng), habits).is_empty()
}

test "the top of the heap is a fair sample of the plants, and of their genes" {
  set_time_limit(120s)
  plants = List.filled(30, genes_with()) + List.filled(30, genes_with(grip: 8, plumpness: 8))
  var rng = random.new(1), from_plant = List.filled(60, 0), grip = 0
  for _ in 0..200 {
    for seed in grow_crop(plants, edit rng)[..120] {
      from_plant[seed.place / 14] += 1
      grip += seed.genes.score(:grip)
    }
  }

  // A fair scoop gives 400 from each plant and a total of 96,000, give or take 19 and 450.
  expect from_plant.all(count => 325 < count < 475)
  expect 94_200 < grip < 97_800
}
