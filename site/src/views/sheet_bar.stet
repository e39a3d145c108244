// The strip above the sheet, which says what to do with it.
import icons { Icon }
import ../progress/store
import ../rules/game { Game }

pub view SheetBar(played: Game) {
  live suspects =
    played.puzzle.sheet.formula_cells().filter(cell => not played.suspicion(cell).is_cleared())

  <div class="sheet-bar">
    <Icon name={if played.is_over() { icons.lock_open } else { icons.lock }}/>
    <p>
      if played.is_over() {
        "The locked copy is open now."
      } else if @suspects is [only] {
        <b>"Only {played.puzzle.sheet.cells[only].name} is still a suspect."</b>
        " Click it, and work out what it really says."
      } else {
        <b>"{@suspects.size} cells are suspects."</b>
        " Click one to peek at it or accuse it."
      }
    </p>
    if not played.is_over() {
      <label>
        <input
          type="checkbox"
          role="switch"
          checked={store.shows_marks}
          on.change={store.show_marks(checked)}
          on.keydown={turn_if_enter(event)}
        />
        <span><mark>"Mark"</mark> " where a typo still fits"</span>
      </label>
    }
  </div>
}

// The switch is in the order's form, which Enter would send. `on.keydown.enter` misses Shift+Enter.
fn turn_if_enter(event: KeyEvent) {
  if event.key != "Enter" { return }
  event.prevent_default()
  if not event.repeat { store.show_marks(not store.shows_marks) }
}
