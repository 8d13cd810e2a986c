test "each manner begins where the page says" {
  expect [12, 13, 20, 21].map(day => Manner.of(Habits { day }, :timing))
    == [:early, :midsummer, :midsummer, :late]
  expect [3, 4, 6, 7].map(swirl => Manner.of(Habits { swirl }, :swirling))
    == [:gentle, :steady, :steady, :hard]
  expect [2, 3, 5, 6].map(depth => Manner.of(Habits { depth }, :sowing))
    == [:shallow, :middling, :middling, :deep]
}
