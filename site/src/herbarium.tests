import test_tabs { BrowserTab, css }
import ./helpers { open_game, play_season }
import ./rules/habits { Habits }

with test_tabs

fn labels(tab: BrowserTab) -> List<Text> {
  causes = tab.texts(css(".sheet i"))
  changes = tab.texts(css(".sheet b"))
  List.filled_by(changes.size, i => "{changes[i]} {causes[i]}")
}

test "a specimen is pressed as the tenth season ends, and names the habit that changed it" {
  // Most of the seed is still green on day 6, and only the rest can be sown.
  tab = open_game(seasons: List.filled(9, Habits { day: 6, tool: :beat, swirl: 1, depth: 2 }))
  expect labels(tab) == ["Hillside grass as you found it"]
  play_season(tab)
  expect labels(tab)[1..] == ["Earlier ripening by harvesting early"]
}

test "each specimen's label is about its own ten seasons" {
  cutting = List.filled(10, Habits { day: 18, tool: :cut, swirl: 0, depth: 2 })
  beating = List.filled(10, Habits { day: 18, tool: :beat, swirl: 0, depth: 2 })
  tab = open_game(seasons: cutting + beating)
  expect labels(tab)[1..] == ["Tighter heads by cutting", "Looser heads by beating"]
}

// The mean red of the seed up one side of a specimen's head. A thin, golden coat has the most.
fn redness(tab: BrowserTab, canvas: Str) -> Int {
  box = tab.bounding_box(css(canvas))
  places = List.filled_by(
    8,
    i => tab.color_at(css(canvas), box.width * 0.52, box.height * (0.55 + 0.02 * F64(i))),
  )
  places.filter(color => color.a == 255).sum(color => color.r)
    / places.count(color => color.a == 255)
}

test "a specimen is drawn from its own season's plants, and redrawn when the notebook turns" {
  set_time_limit(120s)
  tab = open_game(seasons: List.filled(70, Habits { day: 24, swirl: 8, depth: 8 }))
  wild = redness(tab, ".sheet:nth-child(1) canvas")
  expect redness(tab, ".sheet:nth-child(8) canvas") > wild + 30
  before = redness(tab, ".plants figure:first-child canvas")
  tab.click("Since the wild")
  expect redness(tab, ".plants figure:first-child canvas") < before - 30
}
