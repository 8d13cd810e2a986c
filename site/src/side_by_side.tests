import test_tabs { BrowserTab, css, wait }
import ./helpers { let_it_grow, notebook_title, open_game, set_up, skip_season }
import ./rules/habits { Habits }
import ./rules/other { Plan }
import ./rules/samples { beating, century, deadly, garden_7, ruinous }

with test_tabs

fn on_card(tab: BrowserTab, trait: Trait, selector: Str) -> List<Text> {
  tab.texts(css(".trait-{trait.name} :is({selector})"))
}

fn figures(tab: BrowserTab, trait: Trait) -> List<Text> {
  on_card(tab, trait, ".levels, .key span")
}

fn named(tab: BrowserTab, trait: Trait) -> Text { on_card(tab, trait, ".named > *").join(" ") }
fn sentence(tab: BrowserTab, trait: Trait) -> Text { on_card(tab, trait, "p b, .why").join(". ") }

test "with my own habits, every gap and part is nothing, and no step is named" {
  set_time_limit(120s)
  tab = open_game(seasons: century, other: Plan { parting: 0, habits: century[0] })
  expect notebook_title(tab) == "Both patches after season 100"
  for trait in Trait.all {
    expect figures(tab, trait)[0] == "Gap 0.0" and named(tab, trait) == ""
    expect on_card(tab, trait, "dd") == ["0.0", "0.0", "0.0", "0.0", "0.0"]
    expect sentence(tab, trait) == "Little difference. No step has any part in it."
  }
}

test "a century of beating is compared with mine at its end, and at a specimen that I pick" {
  set_time_limit(120s)
  tab = open_game(seasons: century)
  set_up(tab, 0, beating)
  expect notebook_title(tab) == "Both patches after season 100"
  expect figures(tab, :grip) == ["Gap −100.0", "Yours 100.0", "The other’s 0.0"]
  expect on_card(tab, :grip, "dt") == ["Timing", "Gathering", "Swirling", "Scooping", "Sowing"]
  expect on_card(tab, :grip, "dd") == ["−16.0", "−96.3", "+2.0", "+4.0", "+6.4"]
  expect sentence(tab, :grip)
    == "Looser heads in the other patch. Gathering has the largest part, with beating against your cutting."
  expect figures(tab, :coat)[0] == "Gap −32.1" and named(tab, :coat) == "Scooping −40.0"
  expect sentence(tab, :coat)
    == "Thinner coats in the other patch. Scooping has the largest part, and that was luck."
  expect figures(tab, :bristles)[0] == "Gap +3.4" and named(tab, :bristles) == "Swirling −14.7"
  expect sentence(tab, :bristles)
    == "Longer bristles in the other patch. Swirling has the largest part, though the patches were handled alike there. The other steps outweighed it."

  tab.type("Compare at", "Season 10")
  tab.press("enter")
  expect notebook_title(tab) == "Both patches after season 10"
  expect figures(tab, :grip) == ["Gap −34.8", "Yours 44.1", "The other’s 9.2"]
  expect named(tab, :grip) == "Gathering −28.5"
  expect figures(tab, :coat)[0] == "Gap −0.5"
    and sentence(tab, :coat).starts_with("Little difference.")
  tab.type("Compare at", "The latest season")
  expect notebook_title(tab) == "Both patches after season 100"
}

test "a patch that parts at season 50 is compared since then, and is the same after a reload" {
  set_time_limit(120s)
  tab = open_game(seasons: century)
  set_up(tab, 50, Habits { day: 18, tool: :cut, swirl: 9, depth: 7 })
  expect figures(tab, :plumpness) == ["Gap +22.2", "Yours 65.0", "The other’s 87.1"]
  expect named(tab, :plumpness) == "Sowing +22.1"
  expect sentence(tab, :plumpness)
    == "Plumper seed in the other patch. Sowing has the largest part, with 7 cm against your 3 cm."
  expect tab.texts(css(".compare-at option"))[1..]
    == [60, 70, 80, 90, 100].map(season => "Season {season}")
  shown = tab.texts(css(".herbarium, .notebook"))
  tab.reload()
  let_it_grow()
  expect tab.texts(css(".herbarium, .notebook")) == shown and tab.count(css(".other .sheet")) == 5
}

test "both settings are given if the step can favor the trait, though neither of them does" {
  set_time_limit(120s)
  tab = open_game(seasons: List.filled(100, Habits { swirl: 0, depth: 3 }))
  set_up(tab, 0, Habits { swirl: 0, depth: 8 })
  expect figures(tab, :bristles)[0] == "Gap +19.3"
  expect sentence(tab, :bristles)
    == "Longer bristles in the other patch. Sowing has the largest part, with 8 cm against your 3 cm."
}

test "a patch that parts now has no gap yet, and then keeps pace as my habits vary" {
  set_time_limit(120s)
  tab = open_game(seasons: century[..10])
  set_up(tab, 10, Habits { day: 18, tool: :cut, swirl: 10, depth: 3 })
  expect tab.is_visible("There’s no gap yet, since they haven’t had a season apart.")
  expect tab.count(css(".other .sheet")) == 0
  for swirl in [0, 0, 0, 0, 0, 2, 2, 2, 2, 2] {
    tab.type("How hard to swirl", "{swirl}")
    expect tab.is_visible("Keep these habits through season 20")
    skip_season(tab)
  }

  expect notebook_title(tab) == "Both patches after season 20"
  expect figures(tab, :bristles) == ["Gap −26.2", "Yours 69.3", "The other’s 43.1"]
  expect named(tab, :bristles) == "Swirling −17.3"
  expect sentence(tab, :bristles).ends_with("with swirl 10 against your 0 to 2.")
}

test "a patch that died out is compared after its last whole season" {
  set_time_limit(120s)
  tab = open_game(seasons: century, other: Plan { parting: 0, habits: ruinous })
  expect notebook_title(tab) == "Both patches after season 2"
  expect tab.has_text(css(".note"), "The other patch died out in season 3, at the sowing.")
  expect figures(tab, :lateness)[0] == "Gap −28.5" and named(tab, :lateness) == "Timing −27.8"
  expect sentence(tab, :lateness).ends_with("with day 3 against your day 18.")
}

test "a patch that died out in its first season has no gap" {
  set_time_limit(120s)
  late = List.filled(41, Habits { day: 30, tool: :cut, swirl: 0, depth: 2 })
  seeds = garden_7(late[..40]).crop()
  expect seeds.any(seed => seed.lost_before_heap(deadly) == :blown)
    and seeds.all(seed => seed.lost_before_heap(deadly) is not none)
  tab = open_game(seasons: late, other: Plan { parting: 40, habits: deadly })
  expect notebook_title(tab) == "Both patches after season 40"
  expect tab.texts(css(".note")) == [
    "The other patch died out in season 41, at the swirling. It never grew apart from yours, so there’s no gap.",
  ]
}

test "a picked specimen is compared only while the other patch has one of its own there" {
  set_time_limit(120s)
  tab = open_game(seasons: century[..25])
  tab.click(css(".pressing:nth-child(2) .sheet"))
  set_up(tab, 0, beating)
  expect notebook_title(tab) == "Both patches after season 25"
  tab.click(css(".pressing:nth-child(3) .other .sheet"))
  tab.click("Side by side")
  expect notebook_title(tab) == "Both patches after season 20"
    and tab.count(css(".of-other article")) == 0
  expect tab.texts(css(".herbarium [aria-pressed=true] .title"))
    == ["Season 20", "Other patch Season 20"]
  set_up(tab, 20, beating)
  expect notebook_title(tab) == "Both patches after season 25"
  set_up(tab, 0, ruinous)
  expect notebook_title(tab) == "Both patches after season 2"
  tab.click("Remove it")
  expect tab.texts(css("[role=tab]")) == ["What changed", "Seed ledger"]
  expect notebook_title(tab).starts_with("What changed")
}

fn last_corner(tab: BrowserTab, line: Str) -> Text {
  corners = tab.attribute(css(".trait-grip polyline{line}"), "points") else ""
  corners.cut_last(' ').1 else ""
}

test "each patch has its own line on the chart, and its own plant, drawn large" {
  set_time_limit(120s)
  tab = open_game(seasons: century[..10], other: Plan { parting: 0, habits: beating })
  expect last_corner(tab, ":not(.of-other)") == "10,55.9"
    and last_corner(tab, ".of-other") == "10,90.8"
  expect tab.texts(css(".plants figcaption")) == ["Your patch", "The other patch"]
  small = tab.bounding_box(css(".other .sheet canvas"))
  expect tab.bounding_box(css(".plants .of-other canvas")).width > 2.0 * small.width
}

test "both patches fit a phone, on every leaf" {
  set_time_limit(120s)
  tab = open_game(seasons: century[..30], other: Plan { parting: 10, habits: beating })
  tab.resize(340, 700)
  for leaf in ["Side by side", "What changed", "Seed ledger"] {
    tab.click(leaf)
    expect not tab.overflows_horizontally(css("html"))
  }
}

test "while it catches up, the patches are compared as far as it has got, and drawn once it has" {
  set_time_limit(120s)
  tab = open_game(seasons: century[..50])
  tab.click("Grow another patch")
  wait(50ms)
  season = helpers.number(notebook_title(tab).cut_last(' ').1 else "")
  expect 0 < season < 50 and tab.is_visible("The other patch is still growing…")
  let_it_grow()
  expect notebook_title(tab) == "Both patches after season 50"
    and tab.count(css(".plants canvas")) == 2
}

test "the specimen that I compare at stays picked as the other patch is grown again" {
  set_time_limit(120s)
  tab = open_game(seasons: century[..25], other: Plan { parting: 0, habits: beating })
  tab.press_in("Compare at", "end")
  set_up(tab, 0, Habits { swirl: 9 })
  expect notebook_title(tab) == "Both patches after season 20" and tab.value("Compare at") == "20"
}

test "a finger sets it up and reads it" {
  set_time_limit(120s)
  tab = open_game(seasons: century[..10], has_touch: true)
  tab.resize(375, 700)
  tab.tap("Grow another patch")
  tab.tap("Beat it")
  let_it_grow()
  expect named(tab, :grip) == "Gathering −28.5"
  tab.tap(css(".other .sheet"))
  expect notebook_title(tab) == "The other patch: What changed in seasons 1 to 10"
}
