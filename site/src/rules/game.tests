import ./samples { beating, century, deadly, garden_7, ruinous }

type Move = choose(Habits) | begin_step | next_scene | finish_season
type Moves = List<Move> where it.size <= 12

// Returns whether the move recorded a season.
fn make(edit game: Game, move: Move) -> Bool {
  match move {
    :choose(wanted) => game.choose(wanted)
    :begin_step => game.begin_step()
    :next_scene => return game.next_scene()
    :finish_season => return game.finish_season()
  }

  false
}

test "after any moves, each recorded season has the seeds that were last shown" (
  number: u32,
  moves: Moves,
) {
  set_time_limit(120s)
  var game = Game(Garden(number)), records = List<Record>()
  for move in moves + [Move.finish_season] {
    (shown, habits) = (game.outcomes(), game.habits)
    expect shown.map(outcome => Int(outcome.seed.place)) == List.filled_by(shown.size, i => i)
    if make(edit game, move) { records.push(Record.of(habits, shown)) }
    expect game.garden.records == records
  }
}

test "each habit can be changed until its own step begins" {
  var game = Game(Garden(7))
  game.choose(Habits { day: 10, tool: :beat, swirl: 1, depth: 1 })
  game.begin_step()
  game.choose(Habits { day: 20, tool: :cut, swirl: 2, depth: 2 })
  expect game.habits == Habits { day: 10, tool: :beat, swirl: 2, depth: 2 }
  expect not game.next_scene()
  game.begin_step()
  game.choose(Habits { swirl: 3, depth: 3 })
  expect game.habits == Habits { day: 10, tool: :beat, swirl: 2, depth: 3 }
  expect not game.next_scene()
  game.begin_step()
  game.choose(Habits { depth: 4 })
  expect not game.next_scene()
  game.begin_step()
  game.choose(Habits { depth: 5 })
  expect game.next_scene()
  expect game.garden.records[0].habits == Habits { day: 10, tool: :beat, swirl: 2, depth: 3 }
}

type Errand = play(Move) | plan(Habits) | remove | grow
type Errands = List<Errand> where it.size <= 12

test "whatever is done with another patch, the game goes as it would have without one" (
  number: u32,
  errands: Errands,
) {
  set_time_limit(120s)
  var alone = Game(Garden(number))
  expect alone.finish_season() and alone.finish_season()
  var game = copy alone
  for errand in errands {
    match errand {
      :play(move) => expect make(edit game, move) == make(edit alone, move)
      :plan(habits) => game.plan_other(Plan { parting: 0, habits })
      :remove => game.plan_other(none)
      :grow => game.grow_other()
    }

    expect Game { ..game, other: none } == alone
    expect (game.other?.seasons() else 0) <= game.garden.records.size
  }
}

test "the other patch catches up, and then gains a season just when the garden does" {
  var game = Game(garden_7(century[..2]))
  game.plan_other(Plan { parting: 0, habits: beating })
  for _ in 0..3 { game.grow_other() }
  expect game.other?.seasons() == 2 and not game.is_other_behind()
  expect game.finish_season() and game.other?.seasons() == 3

  // A season of mine in which nothing comes up isn't one.
  game.choose(deadly)
  while game.finish_season() {}
  expect game.other?.seasons() == game.garden.records.size
}

test "the garden goes on after the other patch has died out" {
  var game = Game(Garden(7))
  game.plan_other(Plan { parting: 0, habits: ruinous })
  for _ in 0..5 { expect game.finish_season() }
  expect game.garden == garden_7(century[..5]) and game.other?.seasons() == 3
}
