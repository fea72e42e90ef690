// Keeps a tab's logbook in the browser's storage, which every tab shares.
//
// A tab has three copies of the logbook. They're the same for as long as all goes well.
//
//   `own`     is what the tab plays from and shows. Every move goes here first.
//   `base`    is the last whole logbook that it read or saved. Merging counts moves from there.
//   `stored`  is what the tab last saw in storage. What `own` has beyond it is "Not saved".
//
// A failed save changes no copy, so `own` stays ahead of the others until a save succeeds.
//
// A damaged save shrinks `stored`, and takes nothing from the others. If it can still be read, what
// it has lost is put back from `base` at once. If it can't, `stored` is empty until the next save.
//
// A cleared save was meant, so nothing is put back. It empties `base` and `stored`, and `own` keeps
// just what was "Not saved".
import json
import storage
import widgets/toasts
import ./board { Board }
import ./logbook { Logbook }
import ./puzzle { PuzzleId }

const storage_key = "logbook"

// `on.merge` runs when `own` has taken in a change that was made outside this tab.
pub helper keep_logbook(on.merge) {
  live slot = storage.slot(storage_key, Logbook {}, on.outside_change: catch_up())

  // A slot doesn't report damage, and no longer follows other tabs once its save has failed.
  live other_tabs = storage.watch(storage_key, on.outside_change: catch_up())

  pub var own = @slot.value
  var base = @slot.value
  var stored = @slot.value

  pub live has_unsaved_moves = @own.has_moves_beyond(@stored)

  // What a reload would find, by the slot's own account wherever it has one.
  pub live after_reload = if @slot.has_failed { @stored } else { @slot.value }

  // The visit's first save sets the unreadable text aside, so this is noted before any task runs.
  var was_unreadable = @slot.is_unreadable

  task report_fresh_start {
    if @was_unreadable {
      text = "Your saved progress couldn’t be read, so the game has started afresh."
      toasts.show(text, kind: :warning, duration: 0s)
    }
  }

  pub fn record(id: PuzzleId, board: Board) { @own.record(id, board) }

  pub fn set_last_played(id: PuzzleId) { @own.last_played = id.code() }

  // This writes over whatever is in storage, so `catch_up` has to come first.
  pub fn save() { write(@own) }

  // Takes in whatever has happened to storage since this tab last looked.
  pub fn catch_up() {
    found = read_storage() else {
      @stored = Logbook {}
      return
    }

    if found == @base {
      @stored = found
      return
    }

    if Storage.get(:local, storage_key) is none { accept_clearing() } else { take_in(found) }
    on.merge()
  }

  fn accept_clearing() {
    @own = @own.merged(@stored, Logbook {})
    @base = Logbook {}
    @stored = Logbook {}
  }

  // `found` has another tab's moves, or has been damaged, or both.
  fn take_in(found: Logbook) {
    restored = found.restored(@base)
    @own = @own.merged(@base, restored)
    @base = restored
    @stored = found

    // Every open tab does this at once. It leaves out unsaved moves, so they all write the same.
    if restored != found { write(restored) }
  }

  // What's in storage now, or none if that can't be read.
  fn read_storage() -> Logbook? {
    if @slot.has_failed {
      text = Storage.get(:local, storage_key) else return Logbook {}
      return json.try_decode<Logbook>(text)
    }

    @slot.read_again()
    if @slot.is_unreadable { none } else { @slot.value }
  }

  fn write(logbook: Logbook) {
    @slot.set(logbook)

    // A slot writes nothing if it's given the value that it had, even over damaged text.
    if @slot.has_failed or @slot.is_unreadable { return }
    @base = logbook
    @stored = logbook
  }
}
