// The place in the browser's storage where the journal is kept.
import json
import page
import storage
import ../rules/journal { Journal }

pub const journal_key = "journal"

// This is the only area that outlasts a crash.
const area = page.StorageArea.unsent

live slot = storage.slot(journal_key, Journal { seed: 0 }, area: area)
pub live is_empty = @slot.found is none

// Earlier releases saved here.
live old_slot = storage.slot(journal_key, Journal { seed: 0 }, area: :local)
live uses_old_slot = @is_empty and not @slot.is_unreadable

pub live is_unreadable = if @uses_old_slot { @old_slot.is_unreadable } else { @slot.is_unreadable }

// The last save that was cut short at a refused move, whole, so that a later release can mend it.
// A slot does the same by itself for a save that it can't read.
live uncut_slot = storage.slot("journal.uncut", Journal { seed: 0 }, area: area)

// The save, as this tab last saw it.
var seen = read_save()

// The slot can't be asked. It misses what's saved while the tab is frozen, and all that's saved
// after a save of its own has failed.
fn read_save() -> Journal? { json.try_decode<Journal>(try Storage.get(area, journal_key)) }

// After a crash, the page opens on an older save, or on none, and the rest is put back from the
// disk a moment later. Nothing says when that's over. But the disk answers a tab in order, so this
// waits its turn, whatever the answer is. test/crash.py checks that it does.
pub fn wait_for_disk() { _ = await Storage.get_file(journal_key) }

pub fn load() -> Journal? {
  if @uses_old_slot { @old_slot.found } else { @slot.found }
}

pub fn save(journal: Journal) {
  if @seen is some(before)
      and before.seed == journal.seed
      and not journal.moves.starts_with(before.moves) {
    @uncut_slot.set(before)
  }

  @slot.set(journal)
  @seen = read_save()
}

// A tab that finds no save makes a first deal, unaware of any game that's open in another.
pub type News = nothing | first_deal(Journal) | game(Journal)

// What other tabs have saved since this one last looked.
pub fn look_for_news() -> News {
  before = replace(edit @seen, read_save())
  journal = @seen else return :nothing
  if journal == before { return :nothing }
  if before is none and journal.is_first_deal() { :first_deal(journal) } else { :game(journal) }
}
