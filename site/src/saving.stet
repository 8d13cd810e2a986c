// Reads and writes the save, which all the tabs share.
//
// The save is in local storage, of which a busy tab's view can be many saves out of date. A stored
// file is never out of date, but has to be waited for. So each save is copied to one, and both get
// a stamp that tells which is the newer.
import browser
import json { Json }
import storage
import ./rules/diary { Diary }

pub const key = "garden"
const stamp_key = "garden.stamp"
const copy_key = "garden.copy"

// A stamp is the time in milliseconds, or more if that's needed to beat the last.
data Stamped { stamp: Int, diary: Diary }
Stamped is Json

// After a refused save the slot keeps that value, whatever other tabs save, so it isn't read.
live slot = storage.slot<Diary?>(key, none)

pub live has_failed = @slot.has_failed

// This tab's local storage has heard of every save up to this stamp. It's up to date as the page
// opens, so a copy from before then never brings back a save that has been cleared or replaced.
var heard_until = Clock.now().ms()

var last_copy: Stamped? = none

// This is none if nothing that can be read is saved.
pub fn local() -> Diary? { json.try_decode<Diary>(try Storage.get(:local, key)) }

// The newest save as of the last `look`, or one since.
pub fn newest() -> Diary? {
  if Storage.get(:local, stamp_key)?.to_int() is some(stamp) {
    @heard_until = max(@heard_until, stamp)
  }

  if @last_copy is some(copied) and copied.stamp > @heard_until { copied.diary } else { local() }
}

// Learns of every save that has been finished so far. If the browser keeps no files for the page,
// there's only local storage to go by.
pub fn look() {
  :found(file) = await Storage.get_file(copy_key) else return
  text = await Files.read_text(file) else return
  copied = json.try_decode<Stamped>(text) else return
  if @last_copy is some(last) and last.stamp >= copied.stamp { return }
  @last_copy = copied
}

// Runs `work` while no other tab is saving. A page that isn't served securely has no locks.
pub fn in_turn(work: fn()) {
  if not window.is_secure_context { return await work() }
  _ = await navigator.locks.request(key, _ => await work()) catch _ { await work() }
}

// Returns false if the browser refused.
pub fn write(diary: Diary) -> Bool {
  @slot.set(copy diary)
  not @slot.has_failed
}

// Tells busy tabs of the save that has just been written.
pub fn write_copy(diary: Diary) {
  stamp = max(Clock.now().ms(), max(@heard_until, @last_copy?.stamp else 0) + 1)
  @heard_until = stamp
  _ = Storage.set(:local, stamp_key, "{stamp}")
  file = File([json.encode(Stamped { stamp, diary })], "garden.json")
  _ = await Storage.set_file(copy_key, file)
}
