// The notebook's page on what changed: a card for each trait, with each step's share in it.
import ./art/grain { Look }
import ./cards { Bars, Cards, Chart, Finding, Pair, Plant, PlantsCard, Trail, TraitCard }
import ./herbarium { sheet_title }
import ./reading
import ./rules/balance { change_between }
import ./rules/cause { cause_of }
import ./rules/genes { Trait }
import ./rules/record { Record }
import ./rules/seed { Step }
import ./rules/shifts { total_shift }
import ./words

live seasons: List<Record> = reading.garden.records[reading.from..reading.to]
live longest_bar = cards.longest_bar(Trait.all.flat_map(trait => shifts(trait)))

fn shifts(trait: Trait) -> List<Int> { Step.all.map(step => total_shift(@seasons, step, trait)) }

pub view Changes() {
  <Cards>
    <BeforeAndAfter/>
    for trait in Trait.all {
      if reading.to == 0 { <WildTrait trait={trait}/> } else { <ChangedTrait trait={trait}/> }
    }
  </Cards>
}

table left_after(step: Step) -> Str {
  :timing    => "ripe"
  :gathering => "gathered"
  :swirling  => "left in the tray"
  :scooping  => "scooped"
  :sowing    => "came up"
}

view BeforeAndAfter() {
  <PlantsCard>
    <Pair>
      <Plant look={look_after(reading.from)} caption={sheet_title(reading.from)}/>
      if reading.to > 0 {
        <Plant look={look_after(reading.to)} caption={sheet_title(reading.to)}/>
      }
    </Pair>
    if reading.to == 0 {
      <p>
        "The average plant that you found. Its five traits are scored from 0 to 100, and each "
        "season’s counts will show which step moved them."
      </p>
    } else {
      <p class="funnel">
        "{@seasons.sum(record => record.crop().seeds).with_commas()} seeds"
        for step in Step.all {
          " → {@seasons.sum(record => record.after(step).seeds).with_commas()} {left_after(step)}"
        }
      </p>
    }
  </PlantsCard>
}

fn look_after(season: Int) -> Look { Look.average(reading.garden.tally_after(season)) }

fn level_after(season: Int, trait: Trait) -> Text {
  words.points(reading.garden.tally_after(season).level(trait))
}

// The wild plant as it would be with none of a trait's genes, and with all of them.
view WildTrait(trait: Trait) {
  <TraitCard trait={trait} figures={level_after(0, trait)}>
    <Pair>
      for level in [0, 100] {
        <Plant look={look_after(0).having(trait, F64(level) / 100.0)} caption="At {level}"/>
      }
    </Pair>
    <p>{words.in_the_wild(trait)}</p>
  </TraitCard>
}

view ChangedTrait(trait: Trait) {
  live change = change_between(reading.garden, reading.from, reading.to, trait)
  live strongest = cause_of(@seasons, trait)

  <TraitCard
    trait={trait}
    figures="{level_after(reading.from, trait)} → {level_after(reading.to, trait)}"
  >
    <Chart
      label="{words.trait_name(trait)} over the hundred seasons"
      from={reading.from}
      to={reading.to}
    >
      <Trail garden={reading.garden} trait={trait}/>
    </Chart>
    <Bars amounts={shifts(trait)} named={@strongest?.manner.step} longest={@longest_bar}/>
    <Finding
      headline="{words.what_changed(trait, @change)} {words.by_what(@change, @strongest)}"
      why={words.explain(@change, @strongest)}
    />
  </TraitCard>
}
