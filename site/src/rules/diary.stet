// What's saved: a garden's number, the habits of each season, and the plan for any other patch. The
// plants aren't saved, but are grown again from these, so even an edited diary can't break a rule.
import json { Json }
import ./garden { Garden }
import ./habits { Habits }
import ./harvest
import ./other { Plan }

pub data Diary { number: u32, seasons: List<Habits> = [], other: Plan? = none }
pub Diary is Json

pub fn Diary.of(garden: Garden, other: Plan? = none) -> Diary {
  claim result.number == garden.number and result.seasons.size == garden.records.size
  claim result.other == other
  claim every i, record in garden.records { result.seasons[i] == record.habits }

  Diary { number: garden.number, seasons: garden.records.map(record => record.habits), other }
}

pub fn Diary.begins_with(self, other: Diary) -> Bool {
  @number == other.number
    and other.seasons.size <= @seasons.size
    and @seasons[..other.seasons.size] == other.seasons
}

pub fn Diary.has_seasons_of(self, other: Diary) -> Bool {
  claim result == (@begins_with(other) and other.begins_with(self))

  @number == other.number and @seasons == other.seasons
}

// A plan whose parting hasn't been reached gives no other patch.
fn Diary.plan(self) -> Plan? {
  if @other is some(plan) and plan.parting <= @seasons.size { plan } else { none }
}

// What a tab should have, now that the save is `found`. It was `known` when the tab last read it or
// managed to write it, so whatever else the tab has is unsaved.
pub fn Diary.merged(self, known: Diary?, found: Diary) -> Diary {
  // No saved season is lost, unless this tab had those very seasons and gave them up.
  claim result.begins_with(found)
    or (known is some(was) and was.has_seasons_of(found) and not @begins_with(was))

  // Unsaved seasons go just when another tab has saved seasons or a new patch.
  claim if known is some(was) and was.has_seasons_of(found) {
    result.has_seasons_of(self)
  } else {
    result.has_seasons_of(found)
  }

  // In the same garden, a plan that was changed here is kept, and otherwise the save's is.
  claim if known is some(was) and @number == was.number == found.number {
    result.other == if @other == was.plan() { found.plan() } else { @other }
  } else {
    result == self or result == found
  }

  was = known else return found
  winner = if was.has_seasons_of(found) { self } else { found }
  if was.number != found.number or @number != found.number { return winner }
  Diary { ..winner, other: if @other == was.plan() { found.plan() } else { @other } }
}

// This stops at any season that can't be played. If the diary begins with the garden that's `grown`
// already, it goes on from there.
pub fn Diary.replay(self, grown: Garden? = none) -> Garden {
  // No season is skipped, repeated or played with other habits.
  claim result.number == @number and result.records.size <= @seasons.size
  claim every i, record in result.records { record.habits == @seasons[i] }

  // Nor is one left out that could have been played.
  claim if result.records.size < @seasons.size and not result.is_finished() {
    not harvest.handle(result.crop(), @seasons[result.records.size])
      .any(each => each.end == :sprouted)
  }

  var garden = if grown is some(start) and @begins_with(Diary.of(start)) {
    copy start
  } else {
    Garden(@number)
  }

  for at in garden.records.size..@seasons.size {
    invariant garden.number == @number and garden.records.size == at
    invariant every i, record in garden.records { record.habits == @seasons[i] }

    if not garden.play(@seasons[at]) { break }
  }

  garden
}
