import icons { Icon }
import router
import site
import ./progress/games
import ./progress/store
import ./rules/casebook { CaseNumber }
import ./views/desk { Desk }
import ./views/help { Help }
import ./views/loss_notice { LossNotice }
import ./views/save_warning { SaveWarning }
import ./views/shelf { Shelf }

// With this, the built site works from any folder.
const config = site.Config { base: "./" }

type Overlay = shelf | help

view Page() {
  // This is worked out once, or solving a case would swap it for the next before its ending was
  // read.
  var resumed = games.first_unfinished()
  var overlay: Overlay? = none
  live number: CaseNumber? = if router.query("case") is some(text) {
    case_named(text)
  } else {
    @resumed
  }

  <div class="page">
    <header class="masthead">
      <span class="name">"The Des" <ins>"s"</ins> "ert Sheet Typo"</span>
      <button class="ghost" on.click={@overlay = :shelf}>
        <Icon name={icons.library}/>"Cases"
      </button>
      <button class="ghost" on.click={@overlay = :help}>
        <Icon name={icons.book_open}/>"How to play"
      </button>
    </header>
    if store.lost is some(cases) {
      <LossNotice cases={cases} on.dismiss={store.dismiss_loss()}/>
    }
    if @number is some(number) {
      <Desk key={number} number={number}/>
    } else {
      <main class="empty">
        <h1>"There's no such case"</h1>
        <a class="button primary" href="?case=1">"Go to the first one"</a>
      </main>
    }
    if @overlay == :shelf { <Shelf current={@number} on.close={@overlay = none}/> }
    if @overlay == :help { <Help on.close={@overlay = none}/> }
    <SaveWarning/>
  </div>
}

fn case_named(text: Str) -> CaseNumber? { CaseNumber.of(try text.to_int()) }
