// The notebook's page on what changed: a card for each trait, with each step's share in it.
import ./art/grain { Look }
import ./herbarium { sheet_title }
import ./reading
import ./rules/balance { change_between }
import ./rules/cause { cause_of, total_shift }
import ./rules/garden { season_count }
import ./rules/genes { Trait }
import ./rules/record { Record, point }
import ./rules/seed { Step }
import ./specimen { Specimen }
import ./words

live seasons: List<Record> = reading.garden.records[reading.from..reading.to]

// All the cards' bars are to one scale, so that they can be compared.
live longest_bar = max(
  Trait.all.flat_map(trait => Step.all.map(step => total_shift(@seasons, step, trait).abs())).max()
    else 0,
  4 * point,
)

pub view Changes() {
  <div class="cards">
    <BeforeAndAfter/>
    for trait in Trait.all { <TraitCard trait={trait}/> }
  </div>
}

table left_after(step: Step) -> Str {
  :timing    => "ripe"
  :gathering => "gathered"
  :swirling  => "left in the tray"
  :scooping  => "scooped"
  :sowing    => "came up"
}

view BeforeAndAfter() {
  <article class="plants">
    <div class="pair">
      <Plant season={reading.from}/>
      if reading.to > 0 { <Plant season={reading.to}/> }
    </div>
    if reading.to == 0 {
      <p>
        "The average plant that you found. Its five traits are scored from 0 to 100, and each "
        "season’s counts will show which step moved them."
      </p>
    } else {
      <p class="funnel">
        "{@seasons.sum(record => record.crop().seeds).with_commas()} seeds"
        for step in Step.all {
          " → {@seasons.sum(record => record.after(step).seeds).with_commas()} {left_after(step)}"
        }
      </p>
    }
  </article>
}

view Plant(season: Int) {
  <figure>
    <Specimen look={Look.average(reading.garden.tally_after(season))}/>
    <figcaption>{sheet_title(season)}</figcaption>
  </figure>
}

view TraitCard(trait: Trait) {
  live change = change_between(reading.garden, reading.from, reading.to, trait)
  live strongest = cause_of(@seasons, trait)

  <article class="trait-{trait.name}">
    <header>
      <h3>{words.trait_name(trait)}</h3>
      <span class="levels">
        if reading.to > 0 { "{words.points(level_after(reading.from, trait))} → " }
        {words.points(level_after(reading.to, trait))}
      </span>
    </header>
    if reading.to == 0 {
      <Extremes trait={trait}/>
      <p>{words.in_the_wild(trait)}</p>
    } else {
      <History trait={trait}/>
      <dl>
        for step in Step.all {
          <Bar
            step={step}
            shift={total_shift(@seasons, step, trait)}
            is_named={@strongest?.manner.step == step}
          />
        }
      </dl>
      <p>
        <b>"{words.what_changed(trait, @change)} {words.by_what(@change, @strongest)}"</b>
        <span class="why">{words.explain(@change, @strongest)}</span>
      </p>
    }
  </article>
}

// The wild plant as it would be with none of a trait's genes, and with all of them.
view Extremes(trait: Trait) {
  <div class="pair">
    for level in [0, 100] {
      <figure>
        <Specimen look={Look.average(reading.garden.wild).having(trait, F64(level) / 100.0)}/>
        <figcaption>"At {level}"</figcaption>
      </figure>
    }
  </div>
}

fn level_after(season: Int, trait: Trait) -> Int { reading.garden.tally_after(season).level(trait) }

view Bar(step: Step, shift: Int, is_named: Bool) {
  <div class.named={is_named}>
    <dt>{words.step_name(step)}</dt>
    <dd>
      <span class="track">
        <span
          class.fall={shift < 0}
          style.width="{50.0 * F64(shift.abs()) / F64(@longest_bar)}%"
        ></span>
      </span>
      {words.signed_points(shift)}
    </dd>
  </div>
}

// The trait's level after each season so far, with the seasons that are being read shaded.
view History(trait: Trait) {
  live trail = List.filled_by(reading.garden.records.size + 1, season => {
    "{season},{words.points(100 * point - level_after(season, trait))}"
  })

  <svg
    viewBox="0 -4 {season_count} 108"
    preserveAspectRatio="none"
    role="img"
    aria-label="{words.trait_name(trait)} over the hundred seasons"
  >
    <rect x={reading.from} y="-4" width={reading.to - reading.from} height="108"/>
    <polyline points="{@trail[0]} {@trail.join(" ")}"/>
  </svg>
}
