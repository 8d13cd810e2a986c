// Which leaf, whose patch and which seasons the notebook is open at.
import ./play
import ./rules/garden { Garden, seasons_per_pressing }

pub type Leaf = changes | ledger | side_by_side

pub table Whose | label: Str {
  mine          | "Your patch"
  other         | "The other patch"
}

pub var leaf = Leaf.changes
pub var whose = Whose.mine

pub live has_other = play.other_patch is not none

pub live leaves = Leaf.all.filter(each => each != :side_by_side or @has_other)

// The patch that's being read, if it's the other one.
pub live other_patch = if @whose == :other { play.other_patch } else { none }

pub live garden: Garden = @other_patch?.garden else play.garden

// The season of the specimen that was picked, or none to keep up with the patch.
var picked: Int? = none

pub var is_since_wild = false

// The notebook compares the plants after season `from` with those after season `to`.
pub live to = min(@picked else @garden.records.size, @garden.records.size)

pub live from = if @is_since_wild {
  0
} else {
  max(@to - 1, 0) / seasons_per_pressing * seasons_per_pressing
}

// Side by side, the patches are compared at this specimen, or else after the other's last season.
pub live compared_specimen: Int? = if @picked is some(season)
    and play.other_patch?.has_pressed(season) == true {
  season
} else {
  none
}

pub live compared = @compared_specimen else play.other_patch?.garden.records.size

pub fn pick(whose: Whose, season: Int?) {
  @whose = whose
  @picked = season
  @leaf = :changes
}

pub fn turn_to(other: Leaf) { @leaf = other }
pub fn read(whose: Whose) { @whose = whose }
pub fn compare_at(season: Int?) { @picked = season }
pub fn compare_with_wild(is_on: Bool) { @is_since_wild = is_on }

pub fn is_open_at(whose: Whose, season: Int) -> Bool {
  if @leaf == :side_by_side { @compared == season } else { @whose == whose and @to == season }
}

// A new specimen opens the notebook at itself, and the last one opens it at the whole century.
task turn_to_newest {
  restart on play.garden.number, play.garden.next_pressing()

  @picked = none
  @is_since_wild = play.garden.is_finished()
}

// Another patch opens the notebook at the two side by side, and takes that leaf with it as it goes.
task follow_other_patch {
  restart on @has_other

  @whose = :mine
  if @has_other {
    @leaf = :side_by_side
    @picked = none
  } else if @leaf == :side_by_side {
    @leaf = :changes
  }
}
