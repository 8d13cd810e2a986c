// Seeds made to order, and a saved diary, for the tests.
import ./genes { Genes, Score }
import ./habits { Habits }
import ./harvest { Outcome }
import ./record { Record }
import ./seed { End, Luck, Seed }

// A seed with this luck ripens at once, and escapes every risk that isn't certain.
pub const lucky = Luck {
  ripening: 0,
  shedding: 999,
  gathering: 999,
  wind: 999,
  birds: 999,
  waking: 999,
  climbing: 999,
}

pub fn genes_with(
  grip: Score = 0,
  plumpness: Score = 0,
  bristles: Score = 0,
  coat: Score = 0,
  lateness: Score = 0,
) -> Genes {
  Genes { bytes: [byte(grip), byte(plumpness), byte(bristles), byte(coat), byte(lateness)] }
}

fn byte(score: Score) -> u8 { u8((1 << score) - 1) }

pub fn seed_with(genes: Genes, luck: Luck = lucky) -> Seed { Seed { genes, luck, place: 0 } }

pub fn outcome(end: End, genes: Genes) -> Outcome { Outcome { seed: seed_with(genes), end } }

// A season with these habits, whose seeds each have an end and a score for grip.
pub fn season_of(habits: Habits, seeds: [(End, Score)]) -> Record {
  Record.of(habits, seeds.map(((end, grip)) => outcome(end, genes_with(grip: grip))))
}

// This is just as the first version of the page saved it.
pub const first_saved_diary = `{"number":987654321,"seasons":[`
  + `{"day":18,"tool":"cut","swirl":5,"depth":3},`
  + `{"day":9,"tool":"beat","swirl":0,"depth":0},`
  + `{"day":30,"tool":"cut","swirl":10,"depth":8},`
  + `{"day":21,"tool":"beat","swirl":2,"depth":2}]}`
