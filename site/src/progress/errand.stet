// Sends the apprentice to find her order, and runs it in the saved game.
import worker
import ../rules/apprentice { Advice }
import ../rules/orders { Order }
import ../rules/outlook { Outlook }
import ./games { Case }
import ./store

// Gives the order that she ran, or none if she can't be asked. If the saved game moves on while she
// works, she starts again from there.
pub fn ask_apprentice(case: Case) -> Order? {
  store.catch_up()
  loop {
    played = games.history(case).replay()
    if played.apprentice_refusal() is not none { return none }
    advice = await advice_for(played.outlook())
    if games.change_attempt(case, kept => kept.follow(case.hidden, advice)) { return advice.order }
  }
}

fn advice_for(ahead: Outlook) -> Advice {
  if await worker.run(() => apprentice.advise(ahead)) is some(advice) { return advice }

  // The worker couldn't be loaded, so the search holds up the page. The first pause lets it show
  // that she's working, and the second lets it drop any presses that came meanwhile.
  await sleep(50ms)
  found = apprentice.advise(ahead)
  await sleep(50ms)
  found
}
