import ./samples { deadly, farming, foraging }

fn after_a_century(number: u32, habits: Habits) -> Garden {
  var garden = Garden(number)
  for _ in 0..100 { expect garden.play(habits) }
  garden
}

fn points(garden: Garden, trait: Trait) -> Int { garden.tally_after(100).level(trait) / 1000 }

test "cutting late, swirling hard and sowing deep makes a crop" {
  garden = after_a_century(each(1, 2, 3), farming)

  // A patch this small loses a few genes by chance, so a trait often stops short of the limit.
  expect points(garden, :grip) > 85 and points(garden, :plumpness) >= 75
  expect points(garden, :bristles) < 40
  expect points(garden, :coat) <= garden.wild.level(:coat) / 1000 - 30
  expect garden.records[99].bowls > 5 * garden.records[0].bowls
}

test "beating early, with no swirl and no digging, leaves it wild" {
  garden = after_a_century(each(1, 2, 3), foraging)
  expect points(garden, :grip) < 10 and points(garden, :plumpness) < 30
  expect points(garden, :bristles) > 70 and points(garden, :lateness) < 20
}

test "there's no season after the hundredth" {
  var garden = after_a_century(1, Habits {})
  expect garden.is_finished() and not garden.play(Habits {})
}

test "a season in which nothing comes up isn't kept" {
  var garden = Garden(1)
  while garden.play(deadly) {}
  expect garden.records.size < 5 and garden.plants.size > 0
  expect garden.play(Habits {})
}

test "each season has its own luck, and each garden too" {
  var garden = Garden(1)
  first = garden.crop()
  expect first == Garden(1).crop() and first != Garden(2).crop()
  expect garden.play(Habits {})
  rolls = garden.crop().sorted_by(seed => seed.place).map(seed => seed.luck)
  expect rolls[..10] != first.sorted_by(seed => seed.place).map(seed => seed.luck)[..10]
}

test "a garden that's rewound is just as it was then" (number: u32, seasons: [Habits; 4]) {
  set_time_limit(120s)
  var garden = Garden(number), earlier: List<Garden> = [Garden(number)]
  for season in seasons {
    if garden.play(season) { earlier.push(garden) }
  }

  for season, then in earlier { expect garden.rewound_to(season) == then }
}
