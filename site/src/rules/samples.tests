// Seeds made to order, for the tests of the rules.
import ./genes { Genes, Score }
import ./habits { Habits }
import ./harvest { Outcome }
import ./record { Record }
import ./seed { End, Luck, Seed }

// A seed with this luck ripens at once, and escapes every risk that isn't certain.
pub const lucky = Luck {
  ripening: 0,
  shedding: 999,
  gathering: 999,
  wind: 999,
  birds: 999,
  waking: 999,
  climbing: 999,
}

pub fn genes_with(
  grip: Score = 0,
  plumpness: Score = 0,
  bristles: Score = 0,
  coat: Score = 0,
  lateness: Score = 0,
) -> Genes {
  Genes { bytes: [byte(grip), byte(plumpness), byte(bristles), byte(coat), byte(lateness)] }
}

fn byte(score: Score) -> u8 { u8((1 << score) - 1) }

pub fn seed_with(genes: Genes, luck: Luck = lucky) -> Seed { Seed { genes, luck, place: 0 } }

pub fn outcome(end: End, genes: Genes) -> Outcome { Outcome { seed: seed_with(genes), end } }

// A season with these habits, whose seeds each have an end and a score for grip.
pub fn season_of(habits: Habits, seeds: [(End, Score)]) -> Record {
  Record.of(habits, seeds.map(((end, grip)) => outcome(end, genes_with(grip: grip))))
}
