// Saved classes that couldn't be read. Their text stays in place until the next save, when the slot
// sets it aside under "gradebook.unread", or "gradebook.unread.2" and so on.
import crc
import json { Json }
import storage
import ./gradebook

// The checksums of the texts whose warning was dismissed. `in_place` is that of the one, if any,
// that hasn't been set aside since.
data Dismissed { checksums: List<u32> = [], in_place: u32? = none }
Dismissed is Json

live dismissed = storage.slot("dismissed-unread", Dismissed {})
live other_tabs = storage.watch(gradebook.storage_key, on.outside_change: look())

var found: List<Text> = []

// The ones to warn of, exactly as they were stored.
pub live texts = @found.filter(text => not @dismissed.value.checksums.has(checksum(text)))

task follow_this_tab {
  restart on gradebook.is_unreadable

  look()
}

fn look() {
  @found = Storage.keys(:local)
    .filter(key => key.starts_with("{gradebook.storage_key}.unread"))
    .filter_map(key => Storage.get(:local, key))
  current = gradebook.unreadable_text()
  if current is some(text) and not @found.has(text) { @found.push(text) }

  // The same damage a second time is a new loss, so it's warned of again.
  in_place = current.map(checksum)
  if in_place == @dismissed.value.in_place { return }
  @dismissed.change(it => {
    it.checksums.retain(known => known != in_place)
    it.in_place = none
  })
}

// This erases nothing, since a text may be the only copy of the teacher's classes.
pub fn dismiss() {
  @dismissed.set(Dismissed {
    checksums: @found.map(checksum),
    in_place: gradebook.unreadable_text().map(checksum),
  })
}

fn checksum(text: Str) -> u32 { crc.crc32(0, text) }
