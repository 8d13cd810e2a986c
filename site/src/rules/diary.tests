test "a diary grows the same garden again" (number: u32, seasons: [Habits; 4]) {
  set_time_limit(120s)
  var garden = Garden(number)
  for season in seasons { _ = garden.play(season) }
  expect json.decode<Diary>(json.encode(Diary.of(garden))).replay() == garden
}

test "a diary that runs on too long stops at the hundredth season" {
  expect Diary { number: 1, seasons: List.filled(103, Habits {}) }.replay().records.size == 100
}
