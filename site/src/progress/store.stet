// The browser's save, which all of its tabs share. Only this folder can read or change it whole.
import storage
import ./save { Progress }

const storage_key = "dessert-sheet-typo"

live slot = storage.slot(
  storage_key,
  Progress {},
  from_text: text => save.read(text).progress,
  shows_notice: false,
)

// After a failed save the slot holds the unsaved play, and stops following other tabs. If the text
// in storage then changes, what it says takes the slot's place until this tab's next save.
var seen_text: Text? = none
var newer_save: Progress? = none
live other_tabs = storage.watch(storage_key, on.outside_change: catch_up())
internal live saved = @newer_save else @slot.value

internal fn catch_up() {
  @slot.read_again()
  text = Storage.get(:local, storage_key)
  if @slot.has_failed and text != @seen_text {
    @newer_save = text.map(it => save.read(it).progress) else Progress {}
  }

  @seen_text = text
}

// Each save that fails sets this, and dismissing the warning or a save that works clears it.
pub var warns_of_failed_save = false

pub fn dismiss_warning() { @warns_of_failed_save = false }

// Every save goes through here, so that it's made on the newest one, damaged text is copied before
// it's written over, and a failure is told.
internal fn change<R: Owned>(make_change: pure fn(edit Progress) -> R) -> R {
  catch_up()
  if @seen_text is some(text) and save.read(text).is_damaged {
    _ = Storage.set(:local, "{storage_key}.unread", text)
  }

  // The slot's own `change` never saves again once another tab has saved after a failure.
  var progress = copy @saved
  outcome = make_change(edit progress)
  @slot.set(progress)
  @newer_save = none
  @warns_of_failed_save = @slot.has_failed
  outcome
}

// The cases to name in a notice that saved play was lost, or none if there's nothing to tell.
pub live lost = @saved.lost

// A tab that's out of date mustn't dismiss a loss that it hasn't shown.
pub fn dismiss_loss() {
  shown = @lost
  change(progress => if progress.lost == shown { progress.lost = none })
}

// Turning the marks off makes a harder game.
pub live shows_marks = @saved.shows_marks

pub fn show_marks(is_on: Bool) { change(progress => progress.shows_marks = is_on) }
