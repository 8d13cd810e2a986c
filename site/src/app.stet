import widgets/dialog
import ./count { SeedCount }
import ./ending { Ending }
import ./herbarium { Herbarium }
import ./notebook { Notebook }
import ./panel { Panel }
import ./play
import ./rules/game
import ./stage

// A Game's claims would be no use if a handler could swap it for another. So one is made only from
// the save or for a new patch, and a patch with any seasons goes only if the player agrees.
claim never uses game.Game.new except [play.saved_game, play.start_over]

claim before play.start_over() {
  play.seasons_played() returned 0 or dialog.confirm returned true
}

// The save is written in one place.
claim never uses Storage.set except [play.save]

action offer_new_patch() {
  skip if running

  seasons = play.seasons_played()
  detail = "This patch and its {seasons.with_noun("season", "seasons")} of records will be gone."
  if seasons == 0
      or await dialog.confirm(
        "Start again with wild grass?",
        detail: detail,
        accept: "Start again",
        is_destructive: true,
      ) {
    play.start_over()
  }
}

view Page() {
  <main>
    <header class="masthead">
      <hgroup>
        <h1>"The Accidental Grain"</h1>
        <p>
          "Gather, swirl and resow a wild grass for a hundred seasons. You never choose a parent."
        </p>
      </hgroup>
      <button class="ghost" on.click={offer_new_patch()}>"New patch"</button>
    </header>
    <div class="garden">
      <div class="view">
        <stage.Picture/>
        <SeedCount/>
      </div>
      if play.garden.is_finished() { <Ending on.restart={offer_new_patch()}/> } else { <Panel/> }
    </div>
    <Herbarium/>
    <Notebook/>
    <dialog.ConfirmDialog/>
  </main>
}
