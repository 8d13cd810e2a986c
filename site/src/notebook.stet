// The notebook under the specimens.
import widgets/tabs
import ./changes { Changes }
import ./ledger { SeedLedger }
import ./play
import ./reading { Leaf, Whose }
import ./rules/garden { season_count, seasons_per_pressing }
import ./rules/other { OtherPatch }
import ./side_by_side { SideBySide }

live title = if reading.to == 0 {
  "The wild grass"
} else if reading.to == reading.from + 1 {
  "What changed in season {reading.to}"
} else {
  "What changed in seasons {reading.from + 1} to {reading.to}"
}

table leaf_name(leaf: Leaf) -> Str {
  :changes      => "What changed"
  :ledger       => "Seed ledger"
  :side_by_side => "Side by side"
}

pub view Notebook() {
  <section
    class="notebook"
    class.of-other={reading.whose == :other and reading.leaf != :side_by_side}
    aria-label="Notebook"
  >
    <div id="notebook-top" class="scroll-mark"></div>
    <tabs.Tabs
      id="notebook"
      aria-label="Notebook"
      items={reading.leaves}
      selected={reading.leaf}
      on.select={reading.turn_to(value)}
    >
      view label(leaf) { {leaf_name(leaf)} }
    </tabs.Tabs>
    <tabs.Panel id="notebook">
      match reading.leaf {
        :changes => {
          <header>
            <Title>{@title}</Title>
            if reading.to > 0 { <Comparison/> }
          </header>
          <Changes/>
        }
        :ledger => {
          <header><Title>"Every seed is dropped, blown away, eaten or sown"</Title></header>
          <SeedLedger/>
        }
        :side_by_side => if play.other_patch is some(patch) and reading.compared is some(season) {
          <header>
            <h2>
              if season == 0 {
                "Both patches in the wild"
              } else {
                "Both patches after season {season}"
              }
            </h2>
            <CompareAt patch={patch}/>
          </header>
          <SideBySide patch={patch} season={season}/>
        }
      }
    </tabs.Panel>
  </section>
}

// With two patches, a leaf's title says whose it is, and there's a switch beside it.
view Title(children: view()) {
  <h2>
    if reading.has_other { <span class="whose">"{reading.whose.label}: "</span> }
    children()
  </h2>
  if reading.has_other {
    <div class="segmented" role="group" aria-label="Whose patch to read">
      for whose in Whose.all {
        <button aria-pressed={reading.whose == whose} on.click={reading.read(whose)}>
          {whose.label}
        </button>
      }
    </div>
  }
}

view CompareAt(patch: OtherPatch) {
  <label class="compare-at">
    "Compare at"
    <select value={reading.compared_specimen} on.change={reading.compare_at(value)}>
      <option value="">"The latest season"</option>
      for season in 0..=season_count by seasons_per_pressing {
        if patch.has_pressed(season) { <option value={season}>"Season {season}"</option> }
      }
    </select>
  </label>
}

view Comparison() {
  <div class="segmented" role="group" aria-label="What to compare with">
    <button aria-pressed={not reading.is_since_wild} on.click={reading.compare_with_wild(false)}>
      "Since the specimen before"
    </button>
    <button aria-pressed={reading.is_since_wild} on.click={reading.compare_with_wild(true)}>
      "Since the wild"
    </button>
  </div>
}
