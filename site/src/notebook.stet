// The notebook under the specimens.
import ./changes { Changes }
import ./reading

live title = if reading.to == 0 {
  "The wild grass"
} else if reading.to == reading.from + 1 {
  "What changed in season {reading.to}"
} else {
  "What changed in seasons {reading.from + 1} to {reading.to}"
}

pub view Notebook() {
  <section class="notebook" aria-label="Notebook">
    <div id="notebook-top" class="scroll-mark"></div>
    <header>
      <h2>{@title}</h2>
      <div class="segmented" role="group" aria-label="What to compare with">
        <button aria-pressed={not reading.is_since_wild} on.click={reading.compare_with_wild(false)}>"Since the specimen before"</button>
        <button aria-pressed={reading.is_since_wild} on.click={reading.compare_with_wild(true)}>"Since the wild"</button>
      </div>
    </header>
    <Changes/>
  </section>
}
