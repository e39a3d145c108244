import test_tabs { BrowserTab, open_tab }
import ./helpers { accuse, run_order }

with test_tabs

const storage_key = "dessert-sheet-typo"

// Everything on the page that saves.
type Press = run | peek | slip | miss | solve | give_up | marks | play_again

fn make_press(tab: BrowserTab, press: Press) {
  match press {
    :run => run_order(tab, 1, 0)
    :peek => {
      tab.click("Examine price")
      tab.click("Peek")
    }
    :slip => tab.click("Find the lost slip")
    :miss => accuse(tab, "packing", "MAX(boxes, 4)")
    :solve => accuse(tab, "packing", "MAX(boxes, 5)")
    :give_up => {
      tab.click("Give up")
      tab.click("Show me")
    }
    :marks => tab.click("Mark where a typo still fits")
    :play_again => tab.click("Play again")
  }
}

test "no press in a tab that's out of date loses a star, or a move of an open game" {
  set_time_limit(120s)
  (press, trials, best) = (each(Press.all), each(1, 20), each(0, 3))
  tab = open_tab("/?case=2")
  if press == :play_again { make_press(tab, :give_up) }

  moves = List.filled_by(trials, cupcakes => Move.try_order([cupcakes, 8]))
  newer = Progress { attempts: Map.of([1, 2], number => (number, Attempt { moves, stars: best })) }
  tab.store(:local, storage_key, json.encode(newer), is_heard: false)
  make_press(tab, press)

  kept = json.decode<Progress>(tab.stored(:local, storage_key) else "").attempts
  expect kept.get(1) == newer.attempts.get(1)
  expect kept.get(2) is some(played) and played.stars >= best and played.moves.starts_with(moves)
}
