import router
import site
import ./rules/casebook { CaseNumber }
import ./views/desk { Desk }

// With this, the built site works from any folder.
const config = site.Config { base: "./" }

view Page() {
  live asked = router.query("case")
  live number: CaseNumber? = if @asked is some(text) {
    CaseNumber.of(text.to_int() else 0)
  } else {
    1
  }

  <div class="page">
    if @number is some(number) {
      <Desk key={number} number={number}/>
    } else {
      <main class="empty">
        <h1>"There's no such case"</h1>
        <a class="button primary" href="?case=1">"Go to the first one"</a>
      </main>
    }
  </div>
}
