// The row of pressed specimens, with the other patch's under it. Each is labeled with the most that
// changed since the one before, or if that was luck, with the most that a habit did.
import ./art/grain { Look }
import ./play
import ./reading { Whose }
import ./rules/balance { change_between }
import ./rules/cause { cause_of }
import ./rules/garden { Garden, season_count, seasons_per_pressing }
import ./rules/label { labeled_trait }
import ./rules/other { OtherPatch }
import ./specimen { Specimen }
import ./words

pub view Herbarium() {
  <section class="herbarium" class.two-rows={reading.has_other} aria-label="Pressed specimens">
    for season in 0..=season_count by seasons_per_pressing {
      <div class="pressing" class.later={season > play.garden.next_pressing()}>
        <Place whose={:mine} garden={play.garden} season={season}/>
        if play.other_patch is some(patch) and season >= patch.plan.parting {
          <div class="other"><OtherPlace patch={patch} season={season}/></div>
        }
      </div>
    }
  </section>
}

pub fn sheet_title(season: Int) -> Text {
  if season == 0 { "Wild" } else { "Season {season}" }
}

view Place(whose: Whose, garden: Garden, season: Int) {
  if season <= garden.records.size {
    <Sheet whose={whose} garden={garden} season={season}/>
  } else {
    <Blank whose={whose} garden={garden} season={season}/>
  }
}

view OtherPlace(patch: OtherPatch, season: Int) {
  if season == patch.plan.parting {
    <p class="parting">"The other patch parts here →"</p>
  } else if season > patch.garden.records.size and words.when_it_died(patch) is some(when) {
    if season == patch.garden.next_pressing() {
      <button
        class="blank plain"
        aria-pressed={reading.is_open_at(:other, patch.garden.records.size)}
        on.click={open_at(:other, none)}
      >
        <span class="title">"Other patch"</span>
        <b>"Died out"</b>
        <i>{when}</i>
      </button>
    }
  } else {
    <Place whose={:other} garden={patch.garden} season={season}/>
  }
}

view Title(whose: Whose, season: Int) {
  <span class="title">
    if whose == :other { <span>"Other patch "</span> }
    {sheet_title(season)}
  </span>
}

view Sheet(whose: Whose, garden: Garden, season: Int) {
  <button
    class="sheet plain"
    aria-pressed={reading.is_open_at(whose, season)}
    on.click={open_at(whose, season)}
  >
    <Specimen look={Look.average(garden.tally_after(season))}/>
    <Title whose={whose} season={season}/>
    if season == 0 {
      <b>"Hillside grass"</b>
      <i>"as you found it"</i>
    } else {
      from = season - seasons_per_pressing
      trait = labeled_trait(garden.records[from..season])
      change = change_between(garden, from, season, trait)
      <b>{words.what_changed(trait, change)}</b>
      <i>{words.by_what(change, cause_of(garden.records[from..season], trait))}</i>
    }
  </button>
}

view Blank(whose: Whose, garden: Garden, season: Int) {
  live done = garden.records.size

  if season != garden.next_pressing() {
    <div class="blank"><Title whose={whose} season={season}/></div>
  } else if @done % seasons_per_pressing == 0 {
    <div class="blank">
      <Title whose={whose} season={season}/>
      <i>"{if whose == :mine { "Your" } else { "Its" }} next specimen is pressed here"</i>
    </div>
  } else {
    <button
      class="blank plain"
      aria-pressed={reading.is_open_at(whose, @done)}
      on.click={open_at(whose, none)}
    >
      <Title whose={whose} season={season}/>
      <i>"{(season - @done).with_noun("season", "seasons")} to go"</i>
      <u>"Look so far"</u>
    </button>
  }
}

fn open_at(whose: Whose, season: Int?) {
  reading.pick(whose, season)
  Window.scroll_into_view("notebook-top")
}
