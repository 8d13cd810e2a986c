// The pieces of the notebook's cards.
import ./art/grain { Look }
import ./rules/garden { Garden, season_count }
import ./rules/genes { Trait }
import ./rules/record { point }
import ./rules/seed { Step }
import ./specimen { Specimen }
import ./words

pub view Cards(children: view()) {
  <div class="cards">children()</div>
}

pub view PlantsCard(children: view(), is_large: Bool = false) {
  <article class="plants" class.large={is_large}>children()</article>
}

pub view TraitCard(trait: Trait, figures: Str, children: view()) {
  <article class="trait-{trait.name}">
    <header>
      <h3>{words.trait_name(trait)}</h3>
      <span class="levels">{figures}</span>
    </header>
    children()
  </article>
}

pub view Pair(children: view()) {
  <div class="pair">children()</div>
}

pub view Plant(look: Look, caption: Str, is_other: Bool = false) {
  <figure class.of-other={is_other}>
    <Specimen look={look}/>
    <figcaption>{caption}</figcaption>
  </figure>
}

pub view Finding(headline: Str, why: Str) {
  <p><b>{headline}</b> <span class="why">{why}</span></p>
}

// All the cards' bars are to one scale, so that they can be compared.
pub fn longest_bar(amounts: [Int]) -> Int {
  max(amounts.map(amount => amount.abs()).max() else 0, 4 * point)
}

// There's an amount for each step.
pub view Bars(amounts: List<Int>, named: Step?, longest: Int) {
  <dl>
    for step in Step.all {
      amount = amounts[Int(step)]
      <div class.named={named == step}>
        <dt>{words.step_name(step)}</dt>
        <dd>
          <span class="track">
            <span
              class.fall={amount < 0}
              style.width="{50.0 * F64(amount.abs()) / F64(longest)}%"
            ></span>
          </span>
          {words.signed_points(amount)}
        </dd>
      </div>
    }
  </dl>
}

// The hundred seasons, with those that are being read shaded. Its children are Trails.
pub view Chart(label: Str, from: Int, to: Int, children: view()) {
  <svg viewBox="0 -4 {season_count} 108" preserveAspectRatio="none" role="img" aria-label={label}>
    <rect x={from} y="-4" width={to - from} height="108"/>
    children()
  </svg>
}

// The trait's level after each season so far.
pub view Trail(garden: Garden, trait: Trait, is_other: Bool = false) {
  live corners = List.filled_by(garden.records.size + 1, season => {
    "{season},{words.points(100 * point - garden.tally_after(season).level(trait))}"
  })

  <polyline class.of-other={is_other} points="{@corners[0]} {@corners.join(" ")}"/>
}
