// What's saved: a garden's number, and the habits of each season. The plants aren't saved, but are
// grown again from these, so even a diary that's been edited can't break a rule.
import json { Json }
import ./garden { Garden }
import ./habits { Habits }

pub data Diary { number: u32, seasons: List<Habits> = [] }
pub Diary is Json

pub fn Diary.of(garden: Garden) -> Diary {
  Diary { number: garden.number, seasons: garden.records.map(record => record.habits) }
}

// This stops at any season that can't be played.
pub fn Diary.replay(self) -> Garden {
  var garden = Garden(@number)
  for season in @seasons {
    if not garden.play(season) { break }
  }

  garden
}
