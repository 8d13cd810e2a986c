// Seeds, habits and patches made to order, and a saved diary, for the tests.
import ./diary { Diary }
import ./garden { Garden }
import ./genes { Genes, Score, Trait }
import ./habits { Habits }
import ./harvest { Outcome }
import ./other { OtherPatch, Plan }
import ./reason { Reason }
import ./record { Record }
import ./seed { End, Luck, Seed }

// A seed with this luck ripens at once, and escapes every risk that isn't certain.
pub const lucky = Luck {
  ripening: 0,
  shedding: 999,
  gathering: 999,
  wind: 999,
  birds: 999,
  waking: 999,
  climbing: 999,
}

pub fn genes_with(
  grip: Score = 0,
  plumpness: Score = 0,
  bristles: Score = 0,
  coat: Score = 0,
  lateness: Score = 0,
) -> Genes {
  Genes { bytes: [byte(grip), byte(plumpness), byte(bristles), byte(coat), byte(lateness)] }
}

fn byte(score: Score) -> u8 { u8((1 << score) - 1) }

pub fn seed_with(genes: Genes, luck: Luck = lucky) -> Seed { Seed { genes, luck, place: 0 } }

pub fn outcome(end: End, genes: Genes) -> Outcome { Outcome { seed: seed_with(genes), end } }

pub fn mean_score(outcomes: [Outcome], trait: Trait) -> F64 {
  F64(outcomes.sum(each => each.seed.genes.score(trait))) / F64(outcomes.size)
}

// A season with these habits, whose seeds each have an end and a score for grip.
pub fn season_of(habits: Habits, seeds: [(End, Score)]) -> Record {
  Record.of(habits, seeds.map(((end, grip)) => outcome(end, genes_with(grip: grip))))
}

// Habits under which this reason is at work, a seed that comes up, and its twin that's lost.
pub fn pair_for(reason: Reason) -> (Habits, Seed, Seed) {
  plain = genes_with()
  (tight, plump) = (genes_with(grip: 8), genes_with(plumpness: 8))
  (bristly, thick, late) = (genes_with(bristles: 8), genes_with(coat: 8), genes_with(lateness: 8))
  (habits, luck, kept, lost) = match reason {
    :loose_fell => (Habits { day: 25 }, Luck { ..lucky, shedding: 500 }, tight, plain)
    :early_fell => (Habits { day: 18 }, Luck { ..lucky, shedding: 500 }, late, plain)
    :late_was_green => (Habits { day: 5 }, lucky, plain, late)
    :loose_spilled => (Habits { tool: :cut }, Luck { ..lucky, gathering: 200 }, tight, plain)
    :tight_clung => (Habits { tool: :beat }, Luck { ..lucky, gathering: 200 }, plain, tight)
    :light_blew => (Habits { swirl: 2 }, Luck { ..lucky, wind: 30 }, plump, plain)
    :bristly_blew => (Habits { swirl: 9 }, Luck { ..lucky, wind: 400 }, plain, bristly)
    :plump_pecked => (Habits { depth: 0 }, Luck { ..lucky, birds: 600 }, plain, plump)
    :smooth_pecked => (Habits { depth: 1 }, Luck { ..lucky, birds: 300 }, bristly, plain)
    :thin_coat_pecked => (Habits { depth: 0 }, Luck { ..lucky, birds: 400 }, thick, plain)
    :thick_coat_slept => (Habits { depth: 4 }, Luck { ..lucky, waking: 100 }, plain, thick)
    :small_smothered => (Habits { depth: 7 }, Luck { ..lucky, climbing: 100 }, plump, plain)
  }

  (habits, seed_with(kept, luck), seed_with(lost, luck))
}

// This is just as the first version of the page saved it.
pub const first_saved_diary = `{"number":987654321,"seasons":[`
  + `{"day":18,"tool":"cut","swirl":5,"depth":3},`
  + `{"day":9,"tool":"beat","swirl":0,"depth":0},`
  + `{"day":30,"tool":"cut","swirl":10,"depth":8},`
  + `{"day":21,"tool":"beat","swirl":2,"depth":2}]}`

// The starting habits, with each tool.
pub const cutting = Habits { day: 18, tool: :cut, swirl: 5, depth: 3 }
pub const beating = Habits { ..cutting, tool: :beat }

pub const century = List.filled(100, cutting)

// A century of these makes a crop, and a century of the next leaves a wild grass.
pub const farming = Habits { day: 24, tool: :cut, swirl: 8, depth: 6 }
pub const foraging = Habits { day: 10, tool: :beat, swirl: 0, depth: 0 }

// Parted from garden 7 at Wild, a patch with these habits dies out in season 3.
pub const ruinous = Habits { day: 3, tool: :cut, swirl: 10, depth: 8 }

// These leave garden 7 one plant after a season, and none after two.
pub const deadly = Habits { ..ruinous, day: 1 }

pub fn garden_7(seasons: List<Habits>) -> Garden { Diary { number: 7, seasons }.replay() }

// The other patch, once it has caught up or died out.
pub fn grown_beside(mine: Garden, plan: Plan) -> OtherPatch {
  var patch = OtherPatch.parted_from(mine, plan) else panic("there's no such specimen")
  while patch.is_behind(mine) { patch.grow(mine) }
  patch
}
