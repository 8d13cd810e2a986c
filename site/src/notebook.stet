// The notebook under the specimens.
import widgets/tabs
import ./changes { Changes }
import ./ledger { SeedLedger }
import ./reading { Leaf, Whose }

live title = if reading.to == 0 {
  "The wild grass"
} else if reading.to == reading.from + 1 {
  "What changed in season {reading.to}"
} else {
  "What changed in seasons {reading.from + 1} to {reading.to}"
}

pub view Notebook() {
  <section class="notebook" class.of-other={reading.whose == :other} aria-label="Notebook">
    <div id="notebook-top" class="scroll-mark"></div>
    <tabs.Tabs
      id="notebook"
      aria-label="Notebook"
      items={Leaf.all}
      selected={reading.leaf}
      on.select={reading.turn_to(value)}
    >
      view label(leaf) {
        if leaf == :changes { "What changed" } else { "Seed ledger" }
      }
    </tabs.Tabs>
    <tabs.Panel id="notebook">
      match reading.leaf {
        :changes => {
          <header>
            <Title>{@title}</Title>
            if reading.to > 0 { <Comparison/> }
          </header>
          <Changes/>
        }
        :ledger => {
          <header><Title>"Every seed is dropped, blown away, eaten or sown"</Title></header>
          <SeedLedger/>
        }
      }
    </tabs.Panel>
  </section>
}

// With two patches, a leaf's title says whose it is, and there's a switch beside it.
view Title(children: view()) {
  <h2>
    if reading.has_other { <span class="whose">"{reading.whose.label}: "</span> }
    children()
  </h2>
  if reading.has_other {
    <div class="segmented" role="group" aria-label="Whose patch to read">
      for whose in Whose.all {
        <button aria-pressed={reading.whose == whose} on.click={reading.read(whose)}>
          {whose.label}
        </button>
      }
    </div>
  }
}

view Comparison() {
  <div class="segmented" role="group" aria-label="What to compare with">
    <button aria-pressed={not reading.is_since_wild} on.click={reading.compare_with_wild(false)}>
      "Since the specimen before"
    </button>
    <button aria-pressed={reading.is_since_wild} on.click={reading.compare_with_wild(true)}>
      "Since the wild"
    </button>
  </div>
}
