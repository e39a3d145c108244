// Everything that's on the screen for one case.
import ../progress/games
import ../rules/casebook { CaseNumber }
import ../rules/game { Game, Move }
import ../rules/orders { Order }
import ./board { Board }
import ./brief { Brief }
import ./cell_file { CellFile }
import ./ending { Ending }
import ./notebook { Notebook }
import ./options { Options }
import ./practice_note { PracticeNote }
import ./run_bar { RunBar }
import ./scene { Scene }
import ./sheet_bar { SheetBar }

pub view Desk(number: CaseNumber) {
  live case = games.Case(number)
  live history = games.history(@case)
  live played = @history.replay()
  live is_practice = @history.is_practice(@played)
  var examined: Size? = none
  var guesses = first_guesses(@played)
  var has_shown_slip = false

  // A field that's blank, or doesn't hold a whole number, is none in the draft. The order is then
  // too short to be legal.
  var draft = as_draft(first_order(@played))
  live typed_order: Order = @draft.filter_map(amount => amount)

  fn show_order(order: Order) {
    @draft = as_draft(order)
    Window.scroll_into_view("sheet")
  }

  fn show_slip(order: Order) {
    @has_shown_slip = true
    show_order(order)
  }

  // Some moves run an order that the player didn't type, and the sheet then changes to show it.
  fn play(move: Move) {
    count_before = @played.orders.size
    games.play(@case, move)
    if move is not :try_order(_) and @played.orders.get(count_before) is some(order) {
      show_order(order)
    }
  }

  // This runs as a game ends and again as the next begins, whichever tab brings that about.
  task reset_between_games {
    restart on @played.is_over()

    @examined = none
    @guesses = first_guesses(@played)

    // An ending gives the slip for free, so the next game mustn't start with it on the sheet.
    if @has_shown_slip { @draft = as_draft(first_order(@played)) }
    @has_shown_slip = false
  }

  task focus_ending {
    run while @played.is_over()

    await next_draw()
    Window.focus("title")
  }

  <main>
    <section class="panel hero">
      <Scene played={@played}/>
      <div class="words">
        <p class="eyebrow">
          "Case {number} · {@case.hidden.sheet.title}"
          if @is_practice { " · Practice" }
        </p>
        <h1 id="title" tabindex="-1">{brief.title(number)}</h1>
        if @played.is_over() {
          <Ending
            number={number}
            played={@played}
            is_practice={@is_practice}
            on.pick={show_slip(value)}
            on.restart={games.restart(@case)}
          />
        } else {
          <Brief number={number} hidden={@case.hidden}/>
          if @is_practice { <PracticeNote/> }
        }
      </div>
    </section>
    <form
      id="sheet"
      class="panel"
      aria-label="Trial order"
      on.submit={play(:try_order(@typed_order))}
    >
      <SheetBar played={@played}/>
      <Board
        played={@played}
        draft={edit @draft}
        order={@typed_order}
        on.examine={@examined = value}
      />
      <RunBar played={@played} draft={@draft} order={@typed_order}/>
    </form>
    <div class="below">
      <Notebook played={@played} on.pick={show_order(value)}/>
      if not @played.is_over() {
        <Options case={@case} played={@played} on.move={play(value)} on.pick={show_order(value)}/>
      }
    </div>
    if @examined is some(at) {
      // allow(old-index): a sheet's cells never move.
      <CellFile
        played={@played}
        at={at}
        guess={edit @guesses[at]}
        on.move={play(value)}
        on.close={@examined = none}
      />
    }
  </main>
}

// A player who comes back finds their last order, and a new one finds a small order.
fn first_order(played: Game) -> Order {
  limits = played.puzzle.sheet.limits()
  played.orders.last() else limits.map(range => range.least + (range.most - range.least) / 4)
}

// Each cell's accusation starts as what the cell should say, ready to be edited.
fn first_guesses(played: Game) -> List<Text> {
  played.puzzle.sheet.cells.map(cell => cell.formula()?.text() else "")
}

fn as_draft(order: Order) -> List<Int?> { order.map(amount => some(amount)) }
