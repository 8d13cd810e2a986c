// The notebook's page that compares the two patches: a card for each trait, with each step's part.
import ./art/grain { Look }
import ./cards { Bars, Cards, Chart, Finding, Pair, Plant, PlantsCard, Trail, TraitCard }
import ./play
import ./reading { Whose }
import ./rules/gap { Gap }
import ./rules/genes { Trait }
import ./rules/other { OtherPatch }
import ./words

pub view SideBySide(patch: OtherPatch, season: Int) {
  live gaps = Trait.all.map(trait => Gap.of(play.garden, patch, season, trait))
  live longest_bar = cards.longest_bar(@gaps.flat_map(gap => gap.parts))

  <Cards>
    <BothPlants patch={patch} season={season}/>
    for trait in Trait.all {
      gap = @gaps[Int(trait)]
      <TraitCard trait={trait} figures="Gap {words.signed_points(gap.size())}">
        <p class="key">
          <span class="mine">"Yours {words.points(gap.mine)}"</span>
          <span class="other">"The other’s {words.points(gap.other)}"</span>
        </p>
        <Chart
          label="{words.trait_name(trait)} in both patches, over the hundred seasons"
          from={patch.plan.parting}
          to={season}
        >
          <Trail garden={play.garden} trait={trait}/>
          <Trail garden={patch.garden} trait={trait} is_other={true}/>
        </Chart>
        <Bars amounts={gap.parts} named={gap.named?.step} longest={@longest_bar}/>
        <Finding headline={words.what_differs(trait, gap.size())} why={words.explain_gap(gap)}/>
      </TraitCard>
    }
  </Cards>
}

view BothPlants(patch: OtherPatch, season: Int) {
  <PlantsCard is_large={true}>
    <Pair>
      // Painting them for each season on the way would take longer than the growing does.
      if play.is_other_behind {
        <i class="waiting">"The other patch is still growing…"</i>
      } else {
        <Plant look={Look.average(play.garden.tally_after(season))} caption={Whose.mine.label}/>
        <Plant
          look={Look.average(patch.garden.tally_after(season))}
          caption={Whose.other.label}
          is_other={true}
        />
      }
    </Pair>
    <p class="note">
      if words.when_it_died(patch) is some(when) { "The other patch died out {when}. " }
      if season > patch.plan.parting {
        "A gap is the other patch’s level less yours. Each bar is one step’s part of it, since "
        if patch.plan.parting == 0 { "the wild." } else { "season {patch.plan.parting}." }
      } else if patch.death is none {
        "There’s no gap yet, since they haven’t had a season apart."
      } else {
        "It never grew apart from yours, so there’s no gap."
      }
    </p>
  </PlantsCard>
}
