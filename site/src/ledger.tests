import test_tabs { BrowserTab, css, wait }
import ./helpers { counts, ledger_rows, notebook_title, number, open_game, take_step }
import ./rules/garden { Garden }
import ./rules/habits { Habits }
import ./rules/harvest { count_of }
import ./rules/other { Plan }
import ./rules/samples { beating, century, ruinous }

with test_tabs

test "the running count and the ledger put each seed under its own fate" {
  tab = open_game()
  tab.click("Seed ledger")
  expect tab.is_visible("Finish a season, and its seeds will be counted here.")
  tab.click("Beat with a stick")
  tab.type("How deep to sow", "2")
  seeds = harvest.handle(Garden(7).crop(), Habits { tool: :beat, depth: 2 })
  (shed, blown) = (count_of(seeds, :shed), count_of(seeds, :blown))
  (supper, pecked) = (count_of(seeds, :supper), count_of(seeds, :pecked))
  left_on_stalks = count_of(seeds, :green) + count_of(seeds, :clung)
  eaten = left_on_stalks + supper + pecked
  expect [shed, blown, supper, pecked, left_on_stalks].all(count => count > 0)

  expect tab.texts(css(".count dt"))
    == ["Seeds", "Dropped", "Blown away", "Eaten", "Sown", "On the stalk"]
  expect counts(tab) == [1260, shed, 0, 0, 0, 1260 - shed]
  take_step(tab)
  expect counts(tab) == [1260, shed, 0, left_on_stalks, 0, blown + supper + 120]
  take_step(tab)
  expect counts(tab) == [1260, shed, blown, left_on_stalks + supper, 0, 120]
  take_step(tab)
  expect counts(tab) == [1260, shed, blown, eaten, 120 - pecked, 0]
  take_step(tab)

  expect tab.texts(css(".ledger thead th"))
    == ["Season", "Habits", "Seeds", "Dropped", "Blown away", "Eaten", "Sown", "Came up", "Bowls"]
  cells = tab.texts(css(".ledger tbody tr > *"))
  milligrams = seeds.filter(each => each.end == :supper).sum(each => each.seed.milligrams())
  expect cells[..2] == ["1", "day 18, beat, swirl 5, 2 cm"]
  expect cells[2..].map(number)
    == [1260, shed, blown, eaten, 120 - pecked, count_of(seeds, :sprouted), milligrams * 8 / 5000]
}

test "the newest season comes first, and picking a specimen turns back to what changed" {
  tab = open_game(seasons: List.filled(3, Habits {}))
  tab.click("Seed ledger")
  expect tab.texts(css(".ledger tbody tr > :first-child")) == ["3", "2", "1"]
  tab.click(css(".sheet"))
  expect tab.is_visible("The wild grass")
}

fn column(tab: BrowserTab, place: Int) -> List<Int> {
  tab.texts(css(".ledger tbody tr > :nth-child({place})")).map(number)
}

test "pressing a heading sorts the seasons by that count, and a second press turns them round" {
  set_time_limit(120s)
  tab = open_game(seasons: century[..5])
  tab.click("Seed ledger")
  tab.click(css(".ledger th button", text: "Dropped"))
  expect column(tab, 1) == [2, 5, 3, 1, 4] and column(tab, 4) == [534, 550, 573, 575, 580]
  tab.click(css(".ledger th button", text: "Dropped"))
  expect column(tab, 1) == [4, 1, 3, 5, 2]
}

test "the bar under the picture gives each fate its share of the seeds" {
  set_time_limit(120s)
  tab = open_game()
  take_step(tab)
  take_step(tab)
  wait(1s)
  whole = tab.bounding_box(css(".count .bar")).width
  for i, count in counts(tab)[1..] {
    width = tab.bounding_box(css(".count .bar span:nth-child({i + 1})")).width
    expect (width - whole * F64(count) / 1260.0).abs() < 1.0
  }
}

// The whole of a patch's ledger, from its first season on. Switching patches keeps the table's
// page.
fn ledger_of(tab: BrowserTab, whose: Str) -> List<Text> {
  tab.click("Seed ledger")
  tab.click(whose)
  expect notebook_title(tab).starts_with("{whose}: ")
  while tab.is_visible("Previous page") and not tab.is_disabled("Previous page") {
    tab.click("Previous page")
  }

  var rows = List<Text>()
  loop {
    rows.append(ledger_rows(tab))
    if rows.last()?.starts_with("1 |") == true { return rows.reversed() }
    tab.click("Next page")
  }
}

test "with my own habits, the other patch's ledger is the same as mine" {
  set_time_limit(120s)
  tab = open_game(seasons: century, other: Plan { parting: 0, habits: century[0] })
  mine = ledger_of(tab, "Your patch")
  expect mine.size == 100 and ledger_of(tab, "The other patch") == mine
}

test "the other patch's ledger has the shared seasons, and then its own counts" {
  set_time_limit(120s)
  tab = open_game(seasons: century[..12], other: Plan { parting: 0, habits: beating })
  expect ledger_of(tab, "The other patch")[0]
    .starts_with("1 | day 18, beat, swirl 5, 3 cm | 1260 | 258 | 224 | 658 | 120 | ")
  helpers.set_up(tab, 10, beating)
  (mine, other) = (ledger_of(tab, "Your patch"), ledger_of(tab, "The other patch"))
  expect other.size == 12 and other[..10] == mine[..10]
  expect other[10].starts_with("11 | day 18, beat") and mine[10].starts_with("11 | day 18, cut")
}

test "the season in which the other patch died out is the last in its ledger" {
  set_time_limit(120s)
  tab = open_game(seasons: century, other: Plan { parting: 0, habits: ruinous })
  expect ledger_of(tab, "Your patch").size == 100
  expect ledger_of(tab, "The other patch")[2..]
    == ["3 | day 3, cut, swirl 10, 8 cm | 28 | 3 | 0 | 22 | 3 | 0 | 0"]
}
