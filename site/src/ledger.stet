// The notebook's table of every season's habits, and of where its seeds went.
import fields
import extra/data_table
import ./play
import ./rules/record { Record }

pub data Line {
  season: Int,
  habits: Text,
  seeds: Int,
  dropped: Int,
  blown_away: Int,
  eaten: Int,
  sown: Int,
  came_up: Int,
  bowls: Int,
}

pub Line is fields.Fields

fn Line.of(season: Int, record: Record) -> Line {
  (habits, ledger) = (record.habits, record.ledger)
  Line {
    season,
    habits: "day {habits.day}, {habits.tool.name}, swirl {habits.swirl}, {habits.depth} cm",
    seeds: record.crop().seeds,
    dropped: ledger.dropped,
    blown_away: ledger.blown_away,
    eaten: ledger.eaten,
    sown: ledger.sown,
    came_up: record.seedlings().seeds,
    bowls: record.bowls,
  }
}

pub view SeedLedger() {
  live lines = List.filled_by(play.garden.records.size, i => Line.of(i + 1, play.garden.records[i]))
  live columns = [
    data_table.column("season", "Season"),
    data_table.column("habits", "Habits", sortable: false),
    data_table.column("seeds", "Seeds"),
    data_table.column("dropped", "Dropped"),
    data_table.column("blown_away", "Blown away"),
    data_table.column("eaten", "Eaten"),
    data_table.column("sown", "Sown"),
    data_table.column("came_up", "Came up"),
    data_table.column("bowls", "Bowls"),
  ]
  live table = data_table.table(@lines, line => "{line.season}", @columns, default_sort: "-season")

  <div class="ledger">
    <data_table.Table
      table={@table}
      label="Seed ledger"
      cards={false}
      empty="Finish a season, and its seeds will be counted here."
    />
    <data_table.Footer table={@table}/>
  </div>
}
