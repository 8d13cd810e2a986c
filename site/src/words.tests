test "a habit is credited only with a change that went its way" {
  cutting = Cause { manner: :cutting, shift: 4000 }
  expect "{what_changed(:grip, 3000)} {by_what(3000, cutting)}" == "Tighter heads by cutting"
  expect "{what_changed(:grip, -1)} {by_what(-1, cutting)}" == "Looser heads in spite of cutting"
  expect "{what_changed(:grip, 0)} {by_what(0, cutting)}" == "No change in spite of cutting"
  expect by_what(0, none) == ""
}

test "a reason is given only where the habit could have done it" {
  expect explain(:bristles, -900, Cause { manner: :hard, shift: -700 })
    == "Swirling shifted it most. The wind caught the seeds with the longest bristles."
  expect explain(:grip, -900, Cause { manner: :hard, shift: 700 })
    == "Swirling shifted it most, but the other steps together undid that. That was luck in which seeds got through."
  expect explain(:grip, 0, none) == "No step shifted it."
}

test "points are rounded to a tenth, and a shift too small to show has no sign" {
  expect [0, 49, -49, 50, -1250, 99_960].map(signed_points)
    == ["0.0", "0.0", "0.0", "+0.1", "−1.3", "+100.0"]
}
