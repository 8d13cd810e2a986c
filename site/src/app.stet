import ./count { SeedCount }
import ./panel { Panel }
import ./stage

view Page() {
  <main>
    <header class="masthead">
      <hgroup>
        <h1>"The Accidental Grain"</h1>
        <p>
          "Gather, swirl and resow a wild grass for a hundred seasons. You never choose a parent."
        </p>
      </hgroup>
    </header>
    <div class="garden">
      <div class="view">
        <stage.Picture/>
        <SeedCount/>
      </div>
      <Panel/>
    </div>
  </main>
}
