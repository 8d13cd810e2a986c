import ./rules/samples { genes_with, outcome }
import ./rules/seed { End }

fn crop(ends: [(End, Int)]) -> List<Outcome> {
  ends.flat_map(((end, count)) => List.filled(count, outcome(end, genes_with(plumpness: 2))))
}

test "the news gives each scene's counts" {
  outcomes = crop([
    (:shed, 1001), (:green, 7), (:spilled, 28), (:clung, 2), (:blown, 40), (:supper, 250),
    (:pecked, 3), (:asleep, 5), (:smothered, 11), (:sprouted, 101),
  ])
  expect news(:field, Habits {}, outcomes)
    .starts_with("On day 18 you find 440 seeds ripe, 7 green and 1,001 fallen. Come")
  expect news(:tray, Habits {}, outcomes)
    .starts_with("You brought home 410 seeds, and birds ate the 9 left")
  expect news(:soil, Habits {}, outcomes)
    .starts_with("You scoop out 120 seeds without looking, and the rest makes 8 bowls")
  expect news(:spring, Habits {}, outcomes)
    == "101 seeds came up, and next summer has no other parents. Of the rest, 3 went to the birds, "
      + "5 never woke and 11 never reached the light."
}

test "a poor harvest is warned of, and an empty one is told plainly" {
  poor = crop([(:green, 200), (:sprouted, 1)])
  expect news(:field, Habits {}, poor).ends_with("That won’t fill your scoop for sowing.")
  expect news(:soil, Habits {}, poor)
    == "You have only 1 seed to sow, so there’s no supper this year."
  expect news(:spring, Habits {}, poor) == "1 seed came up, and next summer has no other parents."

  empty = crop([(:green, 14)])
  expect news(:tray, Habits {}, empty) == "The basket came home with nothing but husks."
  expect news(:soil, Habits {}, empty) == "There’s nothing to eat, and nothing to sow."
  expect news(:spring, Habits {}, empty).starts_with("Nothing came up.")
}

test "a grass that keeps its seed late into the summer is remarked on" {
  tame = crop([(:shed, 9), (:sprouted, 191)])
  expect news(:field, Habits { day: 21 }, tame)
    .ends_with("It waits for you now, as it never used to.")
  expect news(:field, Habits { day: 20 }, tame).ends_with("on the ground.")
  expect news(:field, Habits { day: 21 }, tame + crop([(:shed, 2)])).ends_with("on the ground.")
}

test "the advice promises a cleaner supper just when a harder swirl would give one" {
  outcomes = crop([(:supper, 1000)])
  bowls = List.filled_by(11, swirl => bowls_of_supper(Habits { swirl }, outcomes))
  swirl = each(0..=10)
  can_be_cleaner = bowls[swirl..].any(harder => harder > bowls[swirl])
  advice = news(:tray, Habits { swirl }, outcomes)
  expect advice.contains("gets more husk out") == can_be_cleaner
  expect advice.contains("as clean as it can be") == not can_be_cleaner
}
