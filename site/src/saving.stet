// Reads and writes the save, which all the tabs share.
import json
import storage
import ./rules/diary { Diary }

pub const key = "garden"

// After a refused save the slot keeps that value, whatever other tabs save, so it isn't read.
live slot = storage.slot<Diary?>(key, none)

pub live has_failed = @slot.has_failed

// This is none if nothing that can be read is saved.
pub fn newest() -> Diary? { json.try_decode<Diary>(try Storage.get(:local, key)) }

// Returns false if the browser refused.
pub fn write(diary: Diary) -> Bool {
  @slot.set(copy diary)
  not @slot.has_failed
}
