// The notebook's table of every season's habits, and of where its seeds went.
import fields
import extra/data_table
import ./reading
import ./rules/habits { Habits }
import ./rules/record { Ledger }

pub data Line {
  season: Int,
  habits: Text,
  seeds: Int,
  dropped: Int,
  blown_away: Int,
  eaten: Int,
  sown: Int,
  came_up: Int,
  bowls: Int,
}

pub Line is fields.Fields

fn Line.of(season: Int, habits: Habits, ledger: Ledger, came_up: Int, bowls: Int) -> Line {
  Line {
    season,
    habits: "day {habits.day}, {habits.tool.name}, swirl {habits.swirl}, {habits.depth} cm",
    seeds: ledger.total(),
    dropped: ledger.dropped,
    blown_away: ledger.blown_away,
    eaten: ledger.eaten,
    sown: ledger.sown,
    came_up,
    bowls,
  }
}

fn all_lines() -> List<Line> {
  var found = List<Line>()
  for i, record in reading.garden.records {
    found.push(Line.of(i + 1, record.habits, record.ledger, record.seedlings().seeds, record.bowls))
  }

  if reading.other_patch is some(patch) and patch.death is some(death) {
    found.push(Line.of(patch.seasons(), patch.plan.habits, death.ledger, 0, death.bowls))
  }

  found
}

pub view SeedLedger() {
  live lines = all_lines()
  live columns = [
    data_table.column("season", "Season"),
    data_table.column("habits", "Habits", sortable: false),
    data_table.column("seeds", "Seeds"),
    data_table.column("dropped", "Dropped"),
    data_table.column("blown_away", "Blown away"),
    data_table.column("eaten", "Eaten"),
    data_table.column("sown", "Sown"),
    data_table.column("came_up", "Came up"),
    data_table.column("bowls", "Bowls"),
  ]
  live table = data_table.table(@lines, line => "{line.season}", @columns, default_sort: "-season")

  <div class="ledger">
    <data_table.Table
      table={@table}
      label={if reading.whose == :other { "The other patch’s seed ledger" } else { "Seed ledger" }}
      cards={false}
      empty="Finish a season, and its seeds will be counted here."
    />
    <data_table.Footer table={@table}/>
  </div>
}
