test "a habit is credited only with a change that went its way" {
  cutting = Cause { manner: :cutting, shift: 4000 }
  expect "{what_changed(:grip, 3000)} {by_what(3000, cutting)}" == "Tighter heads by cutting"
  expect "{what_changed(:grip, -1)} {by_what(-1, cutting)}" == "Looser heads in spite of cutting"
  expect "{what_changed(:grip, 0)} {by_what(0, cutting)}" == "No change in spite of cutting"
  expect by_what(0, none) == ""
}
