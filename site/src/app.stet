import widgets/dialog
import ./count { SeedCount }
import ./ending { Ending }
import ./herbarium { Herbarium }
import ./notebook { Notebook }
import ./panel { Panel }
import ./play
import ./stage

action offer_new_patch() {
  skip if running

  seasons = play.garden.records.size
  detail = "This patch and its {seasons.with_noun("season", "seasons")} of records will be gone."
  if seasons == 0
      or await dialog.confirm(
        "Start again with wild grass?",
        detail: detail,
        accept: "Start again",
        is_destructive: true,
      ) {
    play.start_over()
  }
}

view Page() {
  <main>
    <header class="masthead">
      <hgroup>
        <h1>"The Accidental Grain"</h1>
        <p>
          "Gather, swirl and resow a wild grass for a hundred seasons. You never choose a parent."
        </p>
      </hgroup>
      <button class="ghost" on.click={offer_new_patch()}>"New patch"</button>
    </header>
    <div class="garden">
      <div class="view">
        <stage.Picture/>
        <SeedCount/>
      </div>
      if play.garden.is_finished() { <Ending on.restart={offer_new_patch()}/> } else { <Panel/> }
    </div>
    <Herbarium/>
    <Notebook/>
    <dialog.ConfirmDialog/>
  </main>
}
