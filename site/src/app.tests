import test_tabs { css }
import ./helpers { counts, heading, news, open_game, proceed }

with test_tabs

test "every seed is counted in each scene, and the seedlings bear the next crop" {
  tab = open_game()
  for _ in 0..3 {
    expect counts(tab)[0] == 90 * 14 and counts(tab)[1..].sum() == 90 * 14
    proceed(tab)
  }

  expect counts(tab)[1..5].sum() == 90 * 14 and counts(tab)[4..] == [120, 0]
  sprouted = helpers.number(news(tab).cut(' ').0)
  proceed(tab)
  expect heading(tab) == "Season 2 of 100" and counts(tab)[0] == sprouted * 14
}

test "a step that's done can't be changed until next season" {
  tab = open_game()
  proceed(tab)
  expect tab.is_disabled("When to harvest") and tab.is_disabled("Beat with a stick")
  expect not tab.is_disabled("How hard to swirl")
  proceed(tab)
  expect tab.is_disabled("How hard to swirl") and not tab.is_disabled("How deep to sow")
  proceed(tab)
  expect tab.is_disabled("How deep to sow")
  proceed(tab)
  expect not tab.is_disabled("When to harvest")
}
