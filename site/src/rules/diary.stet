// What's saved: a garden's number, the habits of each season, and the plan for any other patch. The
// plants aren't saved, but are grown again from these, so even an edited diary can't break a rule.
import json { Json }
import ./garden { Garden }
import ./habits { Habits }
import ./harvest
import ./other { Plan }

pub data Diary { number: u32, seasons: List<Habits> = [], other: Plan? = none }
pub Diary is Json

pub fn Diary.of(garden: Garden, other: Plan? = none) -> Diary {
  claim result.number == garden.number and result.seasons.size == garden.records.size
  claim result.other == other
  claim every i, record in garden.records { result.seasons[i] == record.habits }

  Diary { number: garden.number, seasons: garden.records.map(record => record.habits), other }
}

pub fn Diary.begins_with(self, other: Diary) -> Bool {
  @number == other.number
    and other.seasons.size <= @seasons.size
    and @seasons[..other.seasons.size] == other.seasons
}

// This stops at any season that can't be played.
pub fn Diary.replay(self) -> Garden {
  // No season is skipped, repeated or played with other habits.
  claim result.number == @number and result.records.size <= @seasons.size
  claim every i, record in result.records { record.habits == @seasons[i] }

  // Nor is one left out that could have been played.
  claim if result.records.size < @seasons.size and not result.is_finished() {
    not harvest.handle(result.crop(), @seasons[result.records.size])
      .any(each => each.end == :sprouted)
  }

  var garden = Garden(@number)
  for at, season in @seasons {
    invariant garden.number == @number and garden.records.size == at
    invariant every i, record in garden.records { record.habits == @seasons[i] }

    if not garden.play(season) { break }
  }

  garden
}
