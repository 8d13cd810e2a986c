import test_tabs { BrowserTab, css, wait }
import ./helpers {
  counts, heading, let_it_grow, open_game, other_habits, play_season, saved_diary, set_up,
}
import ./rules/habits { Habits }
import ./rules/other { Plan }
import ./rules/samples { beating, century, farming, foraging, garden_7, ruinous }

with test_tabs

test "the hundredth season ends the game, with figures from the first and the last" {
  set_time_limit(120s)
  tab = open_game(seasons: List.filled(99, farming))
  expect heading(tab) == "Season 100 of 100"
  play_season(tab)
  expect tab.is_visible("You’ve made a crop") and tab.count(css("#proceed")) == 0

  finished = garden_7(List.filled(100, farming))
  (first, last) = (Garden(7).crop(), finished.crop())
  expect tab.texts(css(".ending dt")) == [
    "Seed that falls by day 30",
    "Weight of a seed",
    "Bowls of porridge a year",
    "Seeds counted",
    "Parents you chose",
  ]
  expect tab.texts(css(".ending dd")) == [
    "{percent_shed(first)}% → {percent_shed(last)}%",
    "{mean_milligrams(first)} → {mean_milligrams(last)} mg",
    "{finished.records[0].bowls} → {finished.records[99].bowls}",
    finished.records.sum(record => record.crop().seeds).with_commas(),
    "0",
  ]

  tab.click("Try other habits on a new patch")
  tab.click("Start again")
  expect heading(tab) == "Season 1 of 100"
}

test "a century of beating early leaves a wild grass" {
  set_time_limit(120s)
  tab = open_game(seasons: List.filled(97, foraging))
  tab.click("Keep these habits through season 100")
  wait(3s)
  expect tab.is_visible("Still a wild grass")
  expect tab.is_visible("What changed in seasons 1 to 100")
}

const unswirled = Habits { day: 18, tool: :cut, swirl: 0, depth: 2 }

test "a century of cutting, with no swirl and a shallow furrow, is a thin living" {
  set_time_limit(120s)
  tab = open_game(seasons: List.filled(100, unswirled))
  expect tab.texts(css(".ending h2")) == ["Tame, but a thin living"]
  expect tab.texts(css(".ending dd")) == ["58% → 2%", "19 → 12 mg", "5 → 9", "143,584", "0"]
}

test "after the last season, the keyboard can still move the sun and see what falls" {
  set_time_limit(120s)
  seasons = List.filled(100, foraging)
  tab = open_game(seasons: seasons)
  crop = garden_7(seasons).crop()
  expect counts(tab)[1] == crop.count(seed => seed.is_shed_by(10))
  tab.press_in("Day of the summer", "end")
  expect counts(tab)[1] == crop.count(seed => seed.is_shed_by(30))
  expect tab.is_visible("day 30")
}

test "a gardener who did the utmost isn't told to have done more" {
  set_time_limit(120s)

  // One lean year leaves this garden a single plant, without the genes for a crop.
  utmost = Habits { day: 30, tool: :cut, swirl: 10, depth: 8 }
  tab = open_game(garden: 97, seasons: List.filled(100, utmost))
  expect tab.is_visible("Still a wild grass")
  expect not tab.has_text(css(".ending"), "it would be another story")
  expect tab.has_text(css(".ending"), "a lean year can lose the genes")
}

// A moral is chosen by the plants alone, so it has to be true whatever the habits were.
test "no moral promises that other habits would have made a crop" {
  verdict = each(Verdict.all)
  expect not moral(verdict).contains("would")
  expect moral(verdict).contains("can lose the genes") == (verdict != :crop)
}

test "a grass that's only half a crop is told which half" {
  expect title(:tame_but_thin).starts_with("Tame") and moral(:tame_but_thin).contains("still small")
  expect title(:plump_but_wild).contains("fat wild")
    and moral(:plump_but_wild).contains("still scatters")
}

fn outcomes(tab: BrowserTab) -> List<Text> { tab.texts(css(".both p > *")) }

test "the ending invites another patch, and then gives its outcome beside mine" {
  set_time_limit(120s)
  tab = open_game(seasons: century)
  tab.click("Try another patch beside this one")
  expect tab.is_focused("Parts from yours at")
    and not tab.is_visible("Try another patch beside this one")
  tab.click("Beat it")
  expect outcomes(tab)[3..] == ["The other patch", "Still growing…"]
  let_it_grow()
  mine: List<Text> = ["Your patch", "You’ve made a crop", "61 bowls last year"]
  expect outcomes(tab) == mine + ["The other patch", "A fat wild grass", "50 bowls last year"]
  set_up(tab, 0, ruinous)
  expect outcomes(tab) == mine + ["The other patch", "Died out", "in season 3, at the sowing"]
}

test "the day where the sun is put in the ending goes to the other patch, and not to my seasons" {
  set_time_limit(120s)
  tab = open_game(seasons: List.filled(100, unswirled))
  tab.type("Day of the summer", "30")
  tab.click("Try another patch beside this one")
  expect other_habits(tab) == ["day 30", "Cut it", "0 of 10", "2 cm"]
  expect saved_diary(tab).other == Plan { parting: 0, habits: Habits { ..unswirled, day: 30 } }
  expect saved_diary(tab).seasons == List.filled(100, unswirled)
}

test "on a phone, taking up the invitation brings all of its controls into view" {
  set_time_limit(120s)
  tab = open_game(seasons: century)
  tab.resize(360, 1000)
  tab.click("Try another patch beside this one")
  let_it_grow()
  controls = tab.bounding_box(css(".setup"))
  expect controls.y >= 0.0 and controls.y + controls.height <= 1001.0
}

test "the other patch ends as mine does" {
  set_time_limit(120s)
  tab = open_game(seasons: century[..99], other: Plan { parting: 0, habits: beating })
  play_season(tab)
  expect outcomes(tab)[4..] == ["A fat wild grass", "50 bowls last year"]
}

test "the other patch's sliders stay put as its outcome changes" {
  set_time_limit(120s)
  tab = open_game(seasons: century, other: Plan { parting: 0, habits: ruinous })
  tab.resize(each(1300, 820, 340), 800)
  below_top = tab.bounding_box(css("#other-day")).y - tab.bounding_box(css("h1")).y
  tab.type("Its harvest day", "18")
  for pause in [20ms, 2s] {
    wait(pause)
    expect (tab.bounding_box(css("#other-day")).y - tab.bounding_box(css("h1")).y - below_top).abs()
      < 1.0
  }
}
