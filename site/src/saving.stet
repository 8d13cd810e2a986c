// Keeps this tab's diary in step with the save, which all the tabs share.
//
// The save is in local storage, of which a busy tab's view can be many saves out of date. A stored
// file is never out of date, but has to be waited for. So each save is copied to one, and both get
// a stamp that tells which is the newer.
import browser
import json { Json }
import storage
import ./rules/diary { Diary }

const key = "garden"
const stamp_key = "garden.stamp"
const copy_key = "garden.copy"

// A stamp is the time in milliseconds, or more if that's needed to beat the last.
data Stamped { stamp: Int, diary: Diary }
Stamped is Json

// This tab's local storage has heard of every save up to this stamp. It's up to date as the page
// opens, so a copy from before then never brings back a save that has been cleared or replaced.
var heard_until = Clock.now().ms()

var last_copy: Stamped? = none

// The save as this tab last read it or managed to write it.
pub var known = stored_diary()

// After a refused save the slot keeps that value, whatever other tabs save, so it isn't read.
live slot = storage.slot<Diary?>(key, none)

// `mine` gives this tab's diary, and its owner calls `save` after each change to that. `on.merge`
// gives the diary that the tab is to have instead, or none if the save has been cleared or spoiled.
pub helper shared_save(mine: fn() -> Diary, on.merge: Diary?) {
  live other_tabs = storage.watch(key, on.outside_change: follow_other_tab())

  pub live is_unsaved = save.running or @slot.has_failed

  pub action save() {
    queue if running

    // An earlier call may have saved this change along with its own.
    if mine() == @known and not @slot.has_failed { return }
    await in_turn(() => {
      await merge_every_save()
      await write(mine())
    })
  }

  // Call this before a step that could lose other tabs' seasons. It misses no finished save.
  pub fn merge_every_save() {
    await read_copy()
    merge_heard_saves()
  }

  // Call this where there's no time to wait. In a busy tab, it may miss the latest saves.
  pub fn merge_heard_saves() {
    found = newest_heard() else return
    merged = mine().merged(@known, found)
    @known = found
    on.merge(merged)
  }

  fn follow_other_tab() {
    merge_heard_saves()
    if @known is not none and newest_heard() is none and not @is_unsaved {
      @known = none
      on.merge(none)
    }
  }
}

// Runs `work` while no other tab is saving. A page that isn't served securely has no locks.
fn in_turn(work: fn()) {
  if not window.is_secure_context { return await work() }
  _ = await navigator.locks.request(key, _ => await work()) catch _ { await work() }
}

// This is none if nothing that can be read is in local storage.
fn stored_diary() -> Diary? { json.try_decode<Diary>(try Storage.get(:local, key)) }

// The newer of local storage's save and the last copy that was read.
fn newest_heard() -> Diary? {
  if Storage.get(:local, stamp_key)?.to_int() is some(stamp) {
    @heard_until = max(@heard_until, stamp)
  }

  if @last_copy is some(copied) and copied.stamp > @heard_until {
    copied.diary
  } else {
    stored_diary()
  }
}

// If the browser keeps no files for the page, there's only local storage to go by.
fn read_copy() {
  :found(file) = await Storage.get_file(copy_key) else return
  text = await Files.read_text(file) else return
  copied = json.try_decode<Stamped>(text) else return
  if @last_copy is some(last) and last.stamp >= copied.stamp { return }
  @last_copy = copied
}

// Writes the save and then, unless the browser refused it, the copy that tells busy tabs.
fn write(diary: Diary) {
  @slot.set(copy diary)
  if @slot.has_failed { return }
  @known = diary
  stamp = max(Clock.now().ms(), max(@heard_until, @last_copy?.stamp else 0) + 1)
  @heard_until = stamp
  _ = Storage.set(:local, stamp_key, "{stamp}")
  file = File([json.encode(Stamped { stamp, diary })], "garden.json")
  _ = await Storage.set_file(copy_key, file)
}
