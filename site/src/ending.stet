// What takes the panel's place after the hundredth season.
import ./controls { Slider }
import ./play
import ./reading { Whose }
import ./rules/garden { Garden, season_count }
import ./rules/verdict { Verdict, mean_milligrams, percent_shed }
import ./setup
import ./words

table title(verdict: Verdict) -> Str {
  :crop           => "You’ve made a crop"
  :tame_but_thin  => "Tame, but a thin living"
  :plump_but_wild => "A fat wild grass"
  :wild           => "Still a wild grass"
}

table moral(verdict: Verdict) -> Str {
  :crop           => "It stands plump on the stalk and waits for someone to come. You only ever meant to get supper."
  :tame_but_thin  => "It waits on the stalk for you, but its seed is still small. A hard swirl and a deep furrow favor plump seed, though a lean year can lose the genes for it."
  :plump_but_wild => "Its seed is plump, but it still scatters it. A sickle and a late harvest favor heads that hold on, though a lean year can lose the genes for them."
  :wild           => "It could get along without you. Cutting late, swirling hard and sowing deep favor a crop, though a lean year can lose the genes for one."
}

pub view Ending(on.restart) {
  live records = play.garden.records
  live verdict = Verdict.of(play.garden.tally_after(@records.size))
  live wild_crop = Garden(play.garden.number).crop()
  live crop = play.garden.crop()

  <section class="ending" id="ending" tabindex="-1" autofocus aria-label="The end">
    <p class="when">"After {season_count} seasons"</p>
    <h2>{title(@verdict)}</h2>
    <p>{moral(@verdict)}</p>
    <dl>
      <Figure label="Seed that falls by day 30">
        "{percent_shed(@wild_crop)}% → {percent_shed(@crop)}%"
      </Figure>
      <Figure label="Weight of a seed">
        "{mean_milligrams(@wild_crop)} → {mean_milligrams(@crop)} mg"
      </Figure>
      <Figure label="Bowls of porridge a year">
        "{@records.first()?.bowls else 0} → {@records.last()?.bowls else 0}"
      </Figure>
      <Figure label="Seeds counted">
        {@records.sum(record => record.ledger.total()).with_commas()}
      </Figure>
      <Figure label="Parents you chose">"0"</Figure>
    </dl>
    <BothEndings/>
    <div>
      <Slider
        id="day"
        label="Day of the summer"
        dial={:day}
        habits={play.habits}
        on.choose={play.choose(value)}
      />
    </div>
    <button class="primary" on.click={on.restart()}>"Try other habits on a new patch"</button>
  </section>
}

view BothEndings() {
  if play.other_patch is some(patch) {
    <div class="both">
      <p><span>{Whose.mine.label}</span> <Outcome garden={play.garden}/></p>
      <p class="other">
        <span>{Whose.other.label}</span>
        if words.when_it_died(patch) is some(when) {
          <b>"Died out"</b>
          <i>{when}</i>
        } else if patch.garden.is_finished() {
          <Outcome garden={patch.garden}/>
        } else {
          <b>"Still growing…"</b>
        }
      </p>
    </div>
  } else {
    <button class="invite" on.click={setup.begin()}>"Try another patch beside this one"</button>
  }
}

view Outcome(garden: Garden) {
  last = garden.records[season_count - 1]

  <b>{title(Verdict.of(last.seedlings()))}</b>
  <i>"{last.bowls.with_noun("bowl", "bowls")} last year"</i>
}

view Figure(label: Str, children: view()) {
  <div><dt>{label}</dt><dd>children()</dd></div>
}
