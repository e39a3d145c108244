// The dialog that lists the cases.
import icons { Icon }
import router
import widgets/dialog
import ../progress/faulty_cells
import ../progress/games
import ../rules/bakery { SheetId }
import ../rules/casebook { CaseNumber }
import ./brief
import ./dialog_top { DialogTop }
import ./stars { Stars }

pub view Shelf(current: CaseNumber?, on.close) {
  fn open_drawn_case(sheet_id: SheetId) {
    router.push("?case={casebook.drawn_case(sheet_id, Random.below(casebook.last_case))}")
    on.close()
  }

  <dialog.Dialog class="shelf" aria-label="Cases" on.close={on.close()}>
    <DialogTop on.close={on.close()}><h2>"Cases"</h2></DialogTop>
    <div class="sheets">
      for sheet_id in SheetId.all {
        plan = sheet_id.sheet()
        <section>
          <h3>{plan.title} <small>"{plan.formula_cells().size} formulas"</small></h3>
          for number in 1..=casebook.stories.size if casebook.sheet_id(number) == sheet_id {
            <Entry number={number} current={current} on.open={on.close()}>
              {brief.title(number)}
            </Entry>
          }
          for number in games.surprises(sheet_id) {
            <Entry number={number} current={current} on.open={on.close()}>
              <SurpriseName number={number}/>
            </Entry>
          }
          <button
            aria-label="A surprise from the {plan.title.lower_ascii()}"
            on.click={open_drawn_case(sheet_id)}
          >
            <Icon name={icons.dices}/>
            "A surprise"
          </button>
        </section>
      }
    </div>
  </dialog.Dialog>
}

view Entry(number: CaseNumber, current: CaseNumber?, children: view(), on.open) {
  <a href="?case={number}" aria-current={if number == current { "page" }} on.click={on.open()}>
    <span>"{number}. " children()</span>
    <Stars count={games.stars(number)}/>
  </a>
}

view SurpriseName(number: CaseNumber) {
  live faulty_cell = faulty_cells.known(number)

  // A task stops with its view, so nothing is worked out while the list is closed.
  task look_up {
    run while @faulty_cell == :not_looked_up

    await faulty_cells.look_up(number)
  }

  match @faulty_cell {
    :not_looked_up => "…"
    :secret => "{brief.title(number)}"
    :named(cell) => "Trouble in {cell}"
  }
}
