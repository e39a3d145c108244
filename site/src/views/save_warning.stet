// Tells the player that a move wasn't saved. It's a toast so that it shows above a cell's dialog.
import widgets/toasts
import ../progress/store

pub view SaveWarning() {
  // Stopping the task takes its toast away, once a save has worked.
  task warn {
    run while store.warns_of_failed_save

    _ = await toasts.show_with_button(
      "Your changes couldn't be saved on this device.",
      "Dismiss",
      kind: :error,
      duration: 0s,
    )
    store.dismiss_warning()
  }

  <toasts.ToastList class="save-warning"/>
}
