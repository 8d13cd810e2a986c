import ./samples { beating, cutting, deadly, first_saved_diary }

test "a diary grows the same garden again" (number: u32, seasons: [Habits; 4]) {
  set_time_limit(120s)
  var garden = Garden(number)
  for season in seasons { _ = garden.play(season) }
  expect json.decode<Diary>(json.encode(Diary.of(garden))).replay() == garden
}

test "a diary grows the same garden, whichever one it's given to go on from" {
  diary = Diary { number: 7, seasons: [cutting, beating, cutting] }
  (number, first) = (each(7, 8), each(cutting, beating))
  grown = Diary {
    number: u32(number),
    seasons: [first, beating, cutting, cutting][..each(0..=4)],
  }.replay()

  expect diary.replay(grown) == diary.replay()
}

test "a diary that runs on too long stops at the hundredth season" {
  expect Diary { number: 1, seasons: List.filled(103, Habits {}) }.replay().records.size == 100
}

test "a diary stops at a season in which nothing comes up, and doesn't skip it" {
  expect Diary { number: 7, seasons: [deadly, deadly, Habits {}] }.replay().records.size == 1
}

// The figures below were taken from the first version that saved gardens. If one of these tests
// fails, players' saved gardens have changed. So don't update a figure: keep the old odds and the
// old order of random draws for the diaries that were saved with them.

test "a diary that the first version saved is read, grown and written as it was then" {
  garden = json.decode<Diary>(first_saved_diary).replay()
  expect json.encode(Diary.of(garden)) == first_saved_diary
  expect garden.wild.scores == [146, 162, 575, 554, 355]
  expect garden.records.map(record => record.seedlings().scores) == [
    [186, 192, 637, 609, 393],
    [172, 179, 634, 605, 367],
    [98, 94, 287, 281, 174],
    [208, 214, 607, 608, 400],
  ]
}

// Habits that wander over both tools, every swirl and depth, and each day from the fourth.
fn wandering(season: Int) -> Habits {
  Habits {
    day: 4 + (14 + 7 * season) % 27,
    tool: if season % 4 == 0 { :beat } else { :cut },
    swirl: 3 * season % 11,
    depth: 5 * season % 9,
  }
}

// Boils the standing plants and every season's counts down to one number.
fn fingerprint(garden: Garden) -> Int {
  var figures = garden.plants.flat_map(plant => plant.bytes.map(byte => Int(byte)))
  for record in garden.records {
    ledger = record.ledger
    figures.extend([ledger.dropped, ledger.blown_away, ledger.eaten, ledger.sown, record.bowls])
    for tally in record.tallies {
      figures.push(tally.seeds)
      figures.extend(tally.scores)
    }
  }

  var print = 0
  for figure in figures { print = (print * 31_337 + figure) % 1_000_000_007 }
  print
}

test "a saved century grows the garden that it did in the first version" {
  set_time_limit(120s)
  (number, print) = each((0, 321_543_084), (7, 992_260_529), (999_999_999, 133_217_937))
  garden = Diary { number: u32(number), seasons: List.filled_by(100, wandering) }.replay()
  expect garden.records.size == 100 and fingerprint(garden) == print
}

test "a tab keeps what it hasn't saved, until another tab saves seasons or a new patch" {
  known = Diary { number: 7, seasons: [cutting] }
  mine = Diary {
    number: 7,
    seasons: [cutting, beating, beating],
    other: Plan { parting: 0, habits: beating },
  }

  expect mine.merged(known, Diary { ..known, other: Plan { parting: 0, habits: cutting } }) == mine
  expect mine.merged(known, Diary { number: 7, seasons: [cutting, cutting] })
    == Diary { ..mine, seasons: [cutting, cutting] }
  expect mine.merged(known, Diary { number: 8 }) == Diary { number: 8 }
  expect mine.merged(none, known) == known
}

test "a new patch replaces just the seasons that were given up" {
  (known, mine) = (Diary { number: 7, seasons: [Habits {}] }, Diary { number: 8 })
  expect mine.merged(known, Diary { ..known, other: Plan { parting: 0, habits: Habits {} } })
    == mine
  later = Diary { number: 7, seasons: [Habits {}, Habits {}] }
  expect mine.merged(known, later) == later
}

test "a saved plan that gave no other patch isn't taken for one that this tab removed" {
  known = Diary { number: 7, other: Plan { parting: 10, habits: Habits {} } }
  found = Diary { number: 7, other: Plan { parting: 0, habits: Habits {} } }
  expect Diary { number: 7 }.merged(known, found) == found
}
