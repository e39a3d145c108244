// Everything that's on the screen for one case.
import ../rules/casebook { CaseNumber }
import ./board { Board }

pub view Desk(number: CaseNumber) {
  live hidden = Frozen.of(casebook.open(number))
  var draft: List<Int?> =
    @hidden.sheet.limits().map(limits => some(limits.least + (limits.most - limits.least) / 4))

  <main class="panel">
    <Board plan={@hidden.sheet} draft={edit @draft}/>
  </main>
}
