// The running count of this season's seeds, under the picture.
import ./play
import ./rules/record { Ledger }
import ./rules/scene { Scene }
import ./rules/seed { Fate }

table fate_label(fate: Fate) -> Str {
  :dropped    => "Dropped"
  :blown_away => "Blown away"
  :eaten      => "Eaten"
  :sown       => "Sown"
}

table holder(scene: Scene) -> Str {
  :field           => "On the stalk"
  :tray            => "In the tray"
  :soil or :spring => "In your hand"
}

pub view SeedCount() {
  live ledger = Ledger.of(play.scene.settled(play.outcomes))
  live held = play.outcomes.size - @ledger.total()

  <div class="count">
    <div class="bar" aria-hidden="true">
      for fate in Fate.all {
        <span class="fate-{fate.name}" style.flex-grow={@ledger.count(fate)}></span>
      }
      <span class="held" style.flex-grow={@held}></span>
    </div>
    <dl>
      <div><dt>"Seeds"</dt><dd>{play.outcomes.size.with_commas()}</dd></div>
      for fate in Fate.all {
        <div class="fate-{fate.name}">
          <dt>{fate_label(fate)}</dt><dd>{@ledger.count(fate).with_commas()}</dd>
        </div>
      }
      <div class="held"><dt>{holder(play.scene)}</dt><dd>{@held.with_commas()}</dd></div>
    </dl>
  </div>
}
