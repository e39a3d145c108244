// The browser's save, which all of its tabs share. Only this folder can read or change it whole.
import storage
import ./save { Progress }

const storage_key = "dessert-sheet-typo"

// This does the reading and writing. Its value can be out of date, so all else goes by `saved`.
// It's Frozen so that the two can share a large save without copying it.
live slot =
  storage.slot(storage_key, read(none), from_text: text => read(text), shows_notice: false)

// The save that's in force. It's what `stored_text` says, along with any later play in this tab
// that couldn't be saved.
internal var saved = @slot.value
var stored_text = Storage.get(:local, storage_key)

// Nothing reads this, but a watcher only listens for as long as a `live` line holds it.
live other_tabs = storage.watch(storage_key, on.outside_change: catch_up())

fn read(text: Str?) -> Frozen<Progress> {
  Frozen.of(if text is some(found) { save.read(found).progress } else { Progress {} })
}

// If another tab has saved, its save takes over, even from play that this tab couldn't save.
internal fn catch_up() {
  @slot.read_again()
  text = Storage.get(:local, storage_key)
  if text == @stored_text { return }
  @stored_text = text

  // The slot has just read that text, unless a failed save has stopped it from following.
  @saved = if @slot.has_failed { read(text) } else { @slot.value }
}

// Every save goes through here, so that it's made on the newest one, damaged text is copied before
// it's written over, and a failure is told.
internal fn change<R: Owned>(make_change: pure fn(edit Progress) -> R) -> R {
  catch_up()
  if @stored_text is some(text) and save.read(text).is_damaged {
    _ = Storage.set(:local, "{storage_key}.unread", text)
  }

  var progress = copy @saved.value
  answer = make_change(edit progress)

  // The slot's own `change` never saves again once another tab has saved after a failure.
  @slot.set(Frozen.of(progress))
  @saved = @slot.value
  @stored_text = Storage.get(:local, storage_key)
  @warns_of_failed_save = @slot.has_failed
  answer
}

// Each save that fails sets this, and dismissing the warning or a save that works clears it.
pub var warns_of_failed_save = false

pub fn dismiss_warning() { @warns_of_failed_save = false }

// The cases to name in a notice that saved play was lost, or none if there's nothing to tell.
pub live lost = @saved.lost

// A tab that's out of date mustn't dismiss a loss that it hasn't shown.
pub fn dismiss_loss() {
  shown = @lost
  change(progress => if progress.lost == shown { progress.lost = none })
}

// Turning the marks off makes a harder game.
pub live shows_marks = @saved.shows_marks

pub fn show_marks(is_on: Bool) { change(progress => progress.shows_marks = is_on) }
