import widgets/dialog
import ./count { SeedCount }
import ./ending { Ending }
import ./herbarium { Herbarium }
import ./notebook { Notebook }
import ./panel { Panel }
import ./play
import ./rules/diary { Diary }
import ./rules/game
import ./saving { shared_save }
import ./setup { OtherSetup }
import ./stage

// A Game's claims would be no use if a handler could swap it for another. So one is made only from
// the save or for a new patch, and a patch with any seasons goes only if the player agrees.
claim never uses game.Game.new except [play.saved_game, play.start_over]

claim before play.start_over(given_up) {
  given_up.seasons.is_empty()
    or (agrees_to_lose(given_up) returned true and dialog.confirm returned true)
}

// The save is written in one place, and only once other tabs' saves have been merged.
// `in_turn` is listed only because taking the browser's lock counts as a use of storage.
claim never uses Storage.set except [saving.write, saving.in_turn]
claim before saving.write(_) { shared_save.merge_every_save returned _ }

fn agrees_to_lose(patch: Diary) -> Bool {
  seasons = patch.seasons.size.with_noun("season", "seasons")
  also = if play.other_patch is none { "" } else { " So will the other patch." }
  await dialog.confirm(
    "Start again with wild grass?",
    detail: "This patch and its {seasons} of records will be gone.{also}",
    accept: "Start again",
    is_destructive: true,
  )
}

action offer_new_patch() {
  skip if running

  // Another tab can change the garden while the question is open, and then it's asked again.
  loop {
    play.stop_repeating()
    patch = play.diary_without_plan()
    if not patch.seasons.is_empty() and not await agrees_to_lose(patch) { return }
    await play.shared.merge_every_save()
    if patch == play.diary_without_plan() { return play.start_over(patch) }
  }
}

view Page() {
  <main>
    <header class="masthead">
      <hgroup>
        <h1>"The Accidental Grain"</h1>
        <p>
          "Gather, swirl and resow a wild grass for a hundred seasons. You never choose a parent."
        </p>
      </hgroup>
      <button class="ghost" on.click={offer_new_patch()}>"New patch"</button>
    </header>
    <div class="garden">
      <div class="view">
        <stage.Picture/>
        <SeedCount/>
      </div>
      if play.garden.is_finished() { <Ending on.restart={offer_new_patch()}/> } else { <Panel/> }
    </div>
    <OtherSetup/>
    <Herbarium/>
    <Notebook/>
    <dialog.ConfirmDialog/>
  </main>
}
