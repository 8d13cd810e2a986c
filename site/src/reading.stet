// Which leaf and which seasons the notebook is open at.
import ./play
import ./rules/garden { seasons_per_pressing }

pub type Leaf = changes | ledger

pub var leaf = Leaf.changes

// The season of the specimen that was picked, or none to keep up with the patch.
var picked: Int? = none

pub var is_since_wild = false

// The notebook compares the plants after season `from` with those after season `to`.
pub live to = min(@picked else play.garden.records.size, play.garden.records.size)

pub live from = if @is_since_wild {
  0
} else {
  max(@to - 1, 0) / seasons_per_pressing * seasons_per_pressing
}

pub fn pick(season: Int?) {
  @picked = season
  @leaf = :changes
}

pub fn turn_to(other: Leaf) { @leaf = other }
pub fn compare_with_wild(is_on: Bool) { @is_since_wild = is_on }

// A new specimen opens the notebook at itself, and the last one opens it at the whole century.
task turn_to_newest {
  restart on play.garden.number, play.garden.next_pressing()

  @picked = none
  @is_since_wild = play.garden.is_finished()
}
