// The row of pressed specimens. Each is labeled with the most that changed since the one before.
import ./art/grain { Look }
import ./play
import ./reading
import ./rules/balance { change_between }
import ./rules/cause { cause_of, most_changed }
import ./rules/garden { season_count, seasons_per_pressing }
import ./specimen { Specimen }
import ./words

pub view Herbarium() {
  <section class="herbarium" aria-label="Pressed specimens">
    for season in 0..=season_count by seasons_per_pressing {
      if season <= play.garden.records.size {
        <Sheet season={season}/>
      } else {
        <Blank season={season}/>
      }
    }
  </section>
}

pub fn sheet_title(season: Int) -> Text {
  if season == 0 { "Wild" } else { "Season {season}" }
}

view Sheet(season: Int) {
  <button class="sheet plain" aria-pressed={reading.to == season} on.click={open_at(season)}>
    <Specimen look={Look.average(play.garden.tally_after(season))}/>
    <span class="title">{sheet_title(season)}</span>
    if season == 0 {
      <b>"Hillside grass"</b>
      <i>"as you found it"</i>
    } else {
      from = season - seasons_per_pressing
      trait = most_changed(play.garden.records[from..season])
      change = change_between(play.garden, from, season, trait)
      <b>{words.what_changed(trait, change)}</b>
      <i>{words.by_what(change, cause_of(play.garden.records[from..season], trait))}</i>
    }
  </button>
}

view Blank(season: Int) {
  live done = play.garden.records.size

  if season != play.garden.next_pressing() {
    <div class="blank"><span class="title">{sheet_title(season)}</span></div>
  } else if @done % seasons_per_pressing == 0 {
    <div class="blank">
      <span class="title">{sheet_title(season)}</span>
      <i>"Your next specimen is pressed here"</i>
    </div>
  } else {
    <button class="blank plain" aria-pressed={reading.to == @done} on.click={open_at(none)}>
      <span class="title">{sheet_title(season)}</span>
      <i>"{(season - @done).with_noun("season", "seasons")} to go"</i>
      <u>"Look so far"</u>
    </button>
  }
}

fn open_at(season: Int?) {
  reading.pick(season)
  Window.scroll_into_view("notebook-top")
}
