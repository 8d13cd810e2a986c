import test_tabs { BrowserTab, css, wait }
import ./helpers { notebook_title, open_game, play_season }
import ./rules/garden { Garden }
import ./rules/habits { Habits }
import ./rules/harvest { Outcome }
import ./rules/other { Plan }
import ./rules/samples { century, mean_score, ruinous }
import ./rules/seed { End }

with test_tabs

// The ends that each step deals out, written here apart from the rules' own table.
const lost_in: List<List<End>> = [
  [:shed, :green],
  [:spilled, :clung],
  [:blown],
  [:supper],
  [:pecked, :asleep, :smothered],
]

// Follows the seeds themselves through garden 7, in floats, and without its records.
fn shifts_by_hand(played: [Habits], from: Int, trait: Trait) -> List<F64> {
  var patch = Garden(7), shifts = List.filled(5, 0.0)
  for season, each_habits in played {
    var left = harvest.handle(patch.crop(), each_habits)
    for step, ends in lost_in {
      before = mean_score(left, trait)
      left.retain(outcome => not ends.has(outcome.end))
      if season >= from { shifts[step] += 12.5 * (mean_score(left, trait) - before) }
    }

    expect patch.play(each_habits)
  }

  shifts
}

fn read_number(text: Str) -> F64 { text.replace("−", "-").to_float() else panic("not a number") }

// A figure is shown to a tenth, and each season's levels are cut to a thousandth.
fn check_cards(tab: BrowserTab, played: [Habits], from: Int) {
  slack = 0.05 + 0.001 * F64(played.size - from)
  for trait in Trait.all {
    card = ".trait-{trait.name}"
    expected = shifts_by_hand(played, from, trait)
    shown = tab.texts(css("{card} dd")).map(read_number)
    expect shown.size == 5
    for step in 0..5 { expect (shown[step] - expected[step]).abs() <= slack }

    furthest = [0, 1, 2, 3, 4].max_by(step => expected[step].abs()) else panic("no steps")
    name = step_names[furthest]
    expect tab.texts(css("{card} .named dt")) == [name]
    expect tab.texts(css("{card} .why"))[0].starts_with("{name} shifted it most")

    levels = tab.texts(css("{card} .levels"))[0].split_text(" → ").list().map(read_number)
    expect (levels[1] - levels[0] - expected.sum()).abs() <= 0.102

    (heading, risen, fallen) = wording(trait)
    change = expected.sum()
    what = if change >= 1.0 { risen } else if change <= -1.0 { fallen } else { "Little change" }
    link = if change.abs() >= 1.0 and change * expected[furthest] > 0.0 {
      "by"
    } else {
      "in spite of"
    }

    expect tab.texts(css("{card} h3")) == [heading]
    expect tab.texts(css("{card} p b"))[0].starts_with("{what} {link} ")
    expect tab.texts(css("{card} dt")) == step_names
    expect tab.texts(css("{card} .why"))[0].contains("undid") == (change * expected[furthest] < 0.0)
  }
}

const step_names: List<Text> = ["Timing", "Gathering", "Swirling", "Scooping", "Sowing"]

table wording(trait: Trait) -> (Str, Str, Str) {
  :grip      => ("Hold on the seed", "Tighter heads", "Looser heads")
  :plumpness => ("Plumpness", "Plumper seed", "Thinner seed")
  :bristles  => ("Bristles", "Longer bristles", "Shorter bristles")
  :coat      => ("Seed coat", "Thicker coats", "Thinner coats")
  :lateness  => ("Lateness", "Later ripening", "Earlier ripening")
}

const two_ways = List.filled(10, Habits { day: 25, swirl: 8, depth: 6 })
  + List.filled(13, Habits { day: 10, tool: :beat, swirl: 2, depth: 0 })

test "each card's bars, levels, named step and label are those of the seeds themselves" {
  set_time_limit(120s)
  tab = open_game(seasons: two_ways)
  expect notebook_title(tab) == "What changed in seasons 21 to 23"
  check_cards(tab, two_ways, 20)
  tab.click(css(".pressing:nth-child(3) .sheet"))
  expect notebook_title(tab) == "What changed in seasons 11 to 20"
  check_cards(tab, two_ways[..20], 10)
  tab.click("Since the wild")
  expect notebook_title(tab) == "What changed in seasons 1 to 20"
  check_cards(tab, two_ways[..20], 0)
  tab.click(css("button.blank"))
  expect notebook_title(tab) == "What changed in seasons 1 to 23"
}

test "a trait's line has a point for the wild grass and for each season" {
  tab = open_game(seasons: two_ways[..2])
  tab.click("Since the wild")
  line = (tab.attribute(css(".trait-coat polyline"), "points") else "").words().list()
  heights = line[1..].map(corner => 100.0 - read_number(corner.cut(',').1 else ""))
  levels = tab.texts(css(".trait-coat .levels"))[0].split_text(" → ").list().map(read_number)
  expect line[1..].map(corner => corner.cut(',').0) == ["0", "1", "2"]
  expect (heights[0] - levels[0]).abs() < 0.11 and (heights[2] - levels[1]).abs() < 0.11
}

test "the notebook starts at the wild grass, and follows the first season" {
  tab = open_game()
  expect notebook_title(tab) == "The wild grass" and tab.count(css(".cards dd")) == 0
  play_season(tab)
  expect notebook_title(tab) == "What changed in season 1"
  outcomes = harvest.handle(Garden(7).crop(), Habits {})
  left = List.filled_by(6, steps => outcomes.count(each => each.end.steps_survived >= steps))
  expect tab.texts(css(".funnel")) == [
    "1,260 seeds → {left[1]} ripe → {left[2]} gathered → {left[3]} left in the tray → 120 scooped → {left[5]} came up",
  ]
}

test "the seeds that were left after each step are added up over just the seasons being read" {
  tab = open_game(seasons: two_ways[..12])
  var patch = Garden(7), outcomes = List<Outcome>()
  for season, each_habits in two_ways[..12] {
    if season >= 10 { outcomes.append(harvest.handle(patch.crop(), each_habits)) }
    expect patch.play(each_habits)
  }

  shown = tab.texts(css(".funnel"))[0]
    .split_text(" → ")
    .list()
    .map(part => helpers.number(part.cut(' ').0))
  expect shown
    == List.filled_by(6, steps => outcomes.count(each => each.end.steps_survived >= steps))
}

test "a new patch closes the notebook's page on the old one" {
  tab = open_game(seasons: two_ways)
  tab.click(css(".pressing:nth-child(3) .sheet"))
  tab.click("New patch")
  tab.click("Start again")
  expect notebook_title(tab) == "The wild grass"
  tab.click("Keep these habits through season 10")
  wait(5s)
  expect notebook_title(tab) == "What changed in seasons 1 to 10"
}

test "a bar points the way of its shift, and is as long as it's large" {
  tab = open_game(seasons: two_ways[..10])
  rise = tab.bounding_box(css(".trait-grip .named .track span"))
  fall = tab.bounding_box(css(".trait-bristles .named .track span"))
  (risen, fallen) = (named_shift(tab, :grip), named_shift(tab, :bristles))
  expect risen > 0.0 and fallen < 0.0
  expect (rise.x - axis(tab, :grip)).abs() < 1.0
  expect (fall.x + fall.width - axis(tab, :bristles)).abs() < 1.0
  expect (rise.width * -fallen / risen - fall.width).abs() < 1.0
}

fn named_shift(tab: BrowserTab, trait: Trait) -> F64 {
  read_number(tab.texts(css(".trait-{trait.name} .named dd"))[0])
}

fn axis(tab: BrowserTab, trait: Trait) -> F64 {
  track = tab.bounding_box(css(".trait-{trait.name} .named .track"))
  track.x + track.width / 2.0
}

test "a specimen's label is that of the card whose trait changed most in its ten seasons" {
  set_time_limit(120s)
  tab = open_game(seasons: two_ways)
  for from in [0, 10] {
    sheet = ".pressing:nth-child({from / 10 + 2}) .sheet"
    tab.click(css(sheet))
    trait = Trait.all.max_by(each => shifts_by_hand(two_ways[..from + 10], from, each).sum().abs())
      else panic("no traits")
    expect tab.texts(css(".trait-{trait.name} p b"))
      == [tab.texts(css("{sheet} b, {sheet} i")).join(" ")]
  }
}

test "the other patch's changes are read as mine are, and the title says whose they are" {
  set_time_limit(120s)
  tab = open_game(seasons: century[..10] + two_ways[..13], other: Plan {
    parting: 10,
    habits: two_ways[10],
  })

  instead = century[..10] + two_ways[10..]
  tab.click("What changed")
  expect notebook_title(tab) == "Your patch: What changed in seasons 21 to 23"
  tab.click(css(".other .sheet"))
  expect notebook_title(tab) == "The other patch: What changed in seasons 11 to 20"
  expect tab.count(css(".herbarium [aria-pressed=true]")) == 1
    and tab.count(css(".other [aria-pressed=true]")) == 1
  check_cards(tab, instead[..20], 10)
  tab.click(css(".other button.blank"))
  check_cards(tab, instead, 20)
  tab.click(css(".pressing:nth-child(2) > .sheet"))
  expect notebook_title(tab) == "Your patch: What changed in seasons 1 to 10"
  tab.click("The other patch")
  expect notebook_title(tab) == "The other patch: What changed in seasons 1 to 10"
  check_cards(tab, century[..10], 0)
  tab.click("Remove it")
  expect notebook_title(tab).starts_with("What changed") and tab.count(css(".of-other")) == 0
}

test "the other patch's changes since the wild take in the seasons that it shared" {
  set_time_limit(120s)
  tab = open_game(seasons: century, other: Plan {
    parting: 50,
    habits: Habits { swirl: 9, depth: 7 },
  })

  tab.click("What changed")
  tab.click("The other patch")
  expect notebook_title(tab) == "The other patch: What changed in seasons 1 to 100"
  expect tab.texts(css(".trait-plumpness .levels")) == ["21.3 → 87.1"]
  expect tab.texts(css(".trait-plumpness dd"))[4] == "+41.5"
}

test "the season in which the other patch died out gives no shifts" {
  set_time_limit(120s)
  tab = open_game(seasons: century[..12], other: Plan { parting: 0, habits: ruinous })
  tab.click("What changed")
  tab.click(css(".other .blank"))
  expect notebook_title(tab) == "The other patch: What changed in seasons 1 to 2"
  check_cards(tab, [ruinous, ruinous], 0)
}
