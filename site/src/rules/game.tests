type Move = choose(Habits) | begin_step | next_scene | finish_season
type Moves = List<Move> where it.size <= 12

test "after any moves, each recorded season has the seeds that were last shown" (
  number: u32,
  moves: Moves,
) {
  set_time_limit(120s)
  var game = Game(Garden(number)), records = List<Record>()
  for move in moves + [Move.finish_season] {
    (shown, habits) = (game.outcomes(), game.habits)
    expect shown.map(outcome => Int(outcome.seed.place)) == List.filled_by(shown.size, i => i)
    var is_recorded = false
    match move {
      :choose(wanted) => game.choose(wanted)
      :begin_step => game.begin_step()
      :next_scene => is_recorded = game.next_scene()
      :finish_season => is_recorded = game.finish_season()
    }

    if is_recorded { records.push(Record.of(habits, shown)) }
    expect game.garden.records == records
  }
}

test "each habit can be changed until its own step begins" {
  var game = Game(Garden(7))
  game.choose(Habits { day: 10, tool: :beat, swirl: 1, depth: 1 })
  game.begin_step()
  game.choose(Habits { day: 20, tool: :cut, swirl: 2, depth: 2 })
  expect game.habits == Habits { day: 10, tool: :beat, swirl: 2, depth: 2 }
  expect not game.next_scene()
  game.begin_step()
  game.choose(Habits { swirl: 3, depth: 3 })
  expect game.habits == Habits { day: 10, tool: :beat, swirl: 2, depth: 3 }
  expect not game.next_scene()
  game.begin_step()
  game.choose(Habits { depth: 4 })
  expect not game.next_scene()
  game.begin_step()
  game.choose(Habits { depth: 5 })
  expect game.next_scene()
  expect game.garden.records[0].habits == Habits { day: 10, tool: :beat, swirl: 2, depth: 3 }
}
