import test_tabs { BrowserTab, css }
import ./helpers { let_it_grow, open_game, play_season, set_up }
import ./rules/habits { Habits }
import ./rules/other { Plan }
import ./rules/samples { beating, century, ruinous }

with test_tabs

fn labels(tab: BrowserTab, row: Str = ".pressing") -> List<Text> {
  causes = tab.texts(css("{row} > .sheet i"))
  changes = tab.texts(css("{row} > .sheet b"))
  List.filled_by(changes.size, i => "{changes[i]} {causes[i]}")
}

test "a specimen is pressed as the tenth season ends, and names the habit that changed it" {
  // Most of the seed is still green on day 6, and only the rest can be sown.
  tab = open_game(seasons: List.filled(9, Habits { day: 6, tool: :beat, swirl: 1, depth: 2 }))
  expect labels(tab) == ["Hillside grass as you found it"]
  play_season(tab)
  expect labels(tab)[1..] == ["Earlier ripening by harvesting early"]
}

test "each specimen's label is about its own ten seasons" {
  first_ten = List.filled(10, Habits { day: 18, tool: :cut, swirl: 0, depth: 2 })
  second_ten = List.filled(10, Habits { day: 18, tool: :beat, swirl: 0, depth: 2 })
  tab = open_game(seasons: first_ten + second_ten)
  expect labels(tab)[1..] == ["Tighter heads by cutting", "Looser heads by beating"]
}

fn finding(tab: BrowserTab, season: Int, trait: Str) -> Text {
  tab.click(css(".pressing:nth-child({season / 10 + 1}) > .sheet"))
  tab.click("Since the specimen before")
  tab.texts(css(".trait-{trait} p b")).join("")
}

test "where a label would name luck it tells of a habit, and the cards still name the luck" {
  set_time_limit(120s)
  tab = open_game(seasons: century)
  row = labels(tab)
  expect row[0] == "Hillside grass as you found it"
  expect row[1..5] == List.filled(4, "Tighter heads by cutting")
  expect row[6] == "Shorter bristles by swirling steadily"
  expect row[7..] == List.filled(4, "Thinner coats by sowing fairly deep")
  expect finding(tab, 60, "plumpness") == "Plumper seed by luck in the scooping"

  // At season 50 swirling's −4.9 on bristles is the largest, but the scoop shifted them by −8.7.
  expect row[5] == "Plumper seed by sowing fairly deep"
  expect finding(tab, 50, "bristles") == "Shorter bristles by luck in the scooping"
}

test "a label passes over a shift that the habit doesn't favor, or that the trait didn't follow" {
  set_time_limit(120s)
  tab = open_game(seasons: List.filled(70, Habits { day: 18, tool: :cut, swirl: 0, depth: 8 }))
  expect labels(tab)[7] == "Thinner coats by sowing deep"
}

test "a label still names luck if no habit shifted anything by a point" {
  set_time_limit(120s)
  tab = open_game(seasons: List.filled(100, Habits { day: 18, tool: :cut, swirl: 0, depth: 2 }))
  expect labels(tab)[10] == "Thicker coats by luck in the scooping"
}

test "where two reasons pull opposite ways, one habit can be named for both changes" {
  set_time_limit(120s)
  tab = open_game(garden: 3, seasons: List.filled(60, Habits { depth: 0 }))
  expect labels(tab)[4] == "Thicker coats by sowing shallow"
  expect labels(tab)[6] == "Thinner coats by sowing shallow"
}

test "of several ways of taking a step, a label names the one that did most of the shift" {
  set_time_limit(120s)
  varied = [(5, 9), (9, 2), (6, 8)].flat_map(((count, swirl)) => List.filled(count, Habits {
    ..century[0],
    swirl,
  }))

  tab = open_game(seasons: century[..50] + varied)
  expect labels(tab)[7] == "Shorter bristles by swirling hard"
}

test "the other patch's labels tell of its own habits, and are the same after a reload" {
  set_time_limit(120s)
  tab = open_game(seasons: century)
  set_up(tab, 0, beating)
  row = labels(tab, row: ".other")
  expect row[5] == "Thinner coats by sowing fairly deep" and row[7] == "Looser heads by beating"
  tab.reload()
  let_it_grow()
  expect labels(tab, row: ".other") == row
}

// The mean red of the seed up one side of a specimen's head. A thin, golden coat has the most.
fn redness(tab: BrowserTab, canvas: Str) -> Int {
  box = tab.bounding_box(css(canvas))
  places = List.filled_by(
    8,
    i => tab.color_at(css(canvas), box.width * 0.52, box.height * (0.55 + 0.02 * F64(i))),
  )
  places.filter(color => color.a == 255).sum(color => color.r)
    / places.count(color => color.a == 255)
}

test "a specimen is drawn from its own season's plants, and redrawn when the notebook turns" {
  set_time_limit(120s)
  tab = open_game(seasons: List.filled(70, Habits { day: 24, swirl: 8, depth: 8 }))
  wild = redness(tab, ".pressing:nth-child(1) .sheet canvas")
  expect redness(tab, ".pressing:nth-child(8) .sheet canvas") > wild + 30
  before = redness(tab, ".plants figure:first-child canvas")
  tab.click("Since the wild")
  expect redness(tab, ".plants figure:first-child canvas") < before - 30
}

test "with my own habits, the second row has the same labels as mine" {
  set_time_limit(120s)
  tab = open_game(seasons: century, other: Plan { parting: 0, habits: century[0] })
  expect labels(tab, row: ".other").size == 10 and labels(tab, row: ".other") == labels(tab)[1..]
}

const deeper = Plan { parting: 50, habits: Habits { day: 18, tool: :cut, swirl: 9, depth: 7 } }

test "the second row begins after the parting, and is labeled as that garden's own would be" {
  set_time_limit(120s)
  tab = open_game(seasons: century, other: deeper)
  expect tab.texts(css(".other .sheet .title"))
    == [60, 70, 80, 90, 100].map(season => "Other patch Season {season}")
  expect labels(tab, row: ".other")[0] == "Plumper seed by sowing deep"
  instead = open_game(seasons: century[..50] + List.filled(50, deeper.habits), browser: "instead")
  expect labels(tab, row: ".other") == labels(instead)[6..]
  last = ".pressing:nth-child(11)"
  expect redness(tab, "{last} .other canvas") == redness(instead, "{last} canvas")
  expect redness(tab, "{last} .other canvas") != redness(tab, "{last} > .sheet canvas")
}

test "each of its specimens is right under mine of the same season, on a phone too" {
  set_time_limit(120s)
  tab = open_game(seasons: century[..50], other: Plan { ..deeper, parting: 10 })
  for width in [1400, 900, 375] {
    tab.resize(width, 800)
    for place in 3..=6 {
      above = tab.bounding_box(css(".pressing:nth-child({place}) > .sheet"))
      below = tab.bounding_box(css(".pressing:nth-child({place}) .other .sheet"))
      expect (below.x - above.x).abs() < 1.0 and 0.0 < below.y - above.y - above.height < 12.0
    }
  }
}

test "its specimen is pressed when mine is, and one that has died out gets none" {
  set_time_limit(120s)
  tab = open_game(seasons: century[..9], other: Plan { ..deeper, parting: 0 })
  expect labels(tab, row: ".other").is_empty()
  play_season(tab)
  expect labels(tab, row: ".other").size == 1
  set_up(tab, 0, ruinous)
  expect labels(tab, row: ".other").is_empty() and labels(tab).size == 2
  expect tab.texts(css(".other .blank b, .other .blank i"))
    == ["Died out", "in season 3, at the sowing"]
}
