fn Circling.go(edit self, speed: F64, seconds: Int, moves_a_second: Int = 60) {
  for _ in 0..seconds * moves_a_second {
    @move(speed / F64(moves_a_second), 1.0 / F64(moves_a_second))
  }
}

test "a nudge isn't a swirl" {
  var circling = Circling()
  circling.go(500.0, 1)
  expect circling.strength() is none
}

test "the strength goes by speed, however often the pointer reports" {
  var circling = Circling()
  circling.go(680.0, 2, moves_a_second: each(10, 60, 1000))
  expect circling.strength() == 4
}

test "the strength follows the hand, and stays from 1 to 10" {
  var circling = Circling()
  circling.go(9000.0, 1)
  expect circling.strength() == 10
  circling.go(20.0, 6)
  expect circling.strength() == 1
}
