import ../helpers { save_of, saved_case }
import ../rules/game { Move }

// No small damage turns one of these numbers into another.
const numbers: List<Int> = [1, 22, 333, 4444]

// These digits are in the moves, and nowhere else in the save or the junk that's put in it.
const move_digits = ascii_set("5678")

const moves: List<Move> = [
  :try_order([5, 6]),
  :peek(7),
  :accuse(7, "MAX(boxes, 8)"),
  :find_slip,
  :give_up,
]

// Each case has other moves and stars, so that none can pass for another.
fn sound_save() -> Progress {
  cases = List.filled_by(
    numbers.size,
    at => saved_case(numbers[at], moves: moves[..at * 5 / 3], stars: 3 - at),
  )
  json.try_decode<Progress>(save_of(cases, shows_marks: false)) else panic("no save")
}

// Where one case's text starts and ends in the save's.
fn span_of(number: Int) -> (Size, Size) {
  sound = sound_save()
  entry = json.encode((number, sound.attempts.get(number) else panic("no case")))
  start = json.encode(sound).find_bytes(entry) else panic("no entry")
  (start, start + entry.size)
}

fn names_no_move(found: Progress) -> Bool {
  (found.lost else []).all(number => "{number}".find_in(move_digits) is none)
}

fn expect_others_kept(recovered: Recovered, damaged: Int) {
  found = recovered.progress
  for number, kept in sound_save().attempts {
    if number != damaged { expect found.attempts.get(number) == kept }
  }

  expect not found.shows_marks

  // The player hears of any case that's gone, and never that a sound one is.
  expect (found.lost is not none) == recovered.is_damaged
  expect recovered.is_damaged or found.attempts.size == numbers.size
  expect (found.lost else []).all(number => number == damaged or not numbers.has(number))
  expect names_no_move(found)
  expect read(json.encode(found)) == Recovered { progress: found, is_damaged: false }
}

const scraps: List<Text> = [
  "[",
  "]",
  "\{",
  "}",
  ",",
  ":",
  "\"",
  "\\",
  "-",
  "9",
  "x",
  "é",
  " ",
  "null",
  "[1,\{}]",
  `"moves"`,
]

type Junk = List<u8> where it.size <= 4

test "whatever takes the place of some of one case's text, the others are kept" (
  pick: u8,
  place: u16,
  length: u8,
  junk: Junk,
) {
  number = numbers[Int(pick) % numbers.size]
  (start, end) = span_of(number)
  from = start + Int(place) % (end - start)
  to = min(from + length, end)
  text = json.encode(sound_save())
  put = junk.map(scrap => scraps[Int(scrap) % scraps.size]).join("")
  expect_others_kept(read("{text[..from]}{put}{text[to..]}"), number)
}

test "whichever character of a case is dropped or changed, no other is lost or named" {
  set_time_limit(120s)
  number = each(numbers)
  (start, end) = span_of(number)
  text = json.encode(sound_save())
  for at in start..end {
    for put in scraps + ["", "0", "+"] {
      recovered = read("{text[..at]}{put}{text[at + 1..]}")
      expect_others_kept(recovered, number)
      expect (recovered.progress.lost else []).all(named => named == number)
    }
  }
}

test "whatever stretch is cut out of a save, no number from a move is named" {
  set_time_limit(120s)

  // With its stars garbled too, every case that's found is lost, and so may be named.
  text = json.encode(sound_save()).replace("stars", each("stars", "stirs"))
  for from in 0..text.size {
    for to in from + 1..=text.size {
      expect names_no_move(read("{text[..from]}{text[to..]}").progress)
    }
  }
}

test "a save that's cut short keeps every case that's whole" {
  sound = sound_save()
  text = json.encode(sound)
  for size in 0..text.size {
    whole = numbers.filter(number => span_of(number).1 <= size)
    found = read(text[..size]).progress
    expect found.attempts.keys() == whole and found.lost is not none
    expect whole.all(number => found.attempts.get(number) == sound.attempts.get(number))
  }
}

test "a save that the page wrote is read back as it was" (saved: Progress) {
  expect read(json.encode(saved)) == Recovered { progress: saved, is_damaged: false }
}

test "the readers of a damaged save keep in step with Progress's fields" (saved: Progress) {
  (text, settings) = (json.encode(saved), Progress { ..saved, attempts: Map() })
  expect json.decode_strict<Outline>(text).settings() == settings
  expect find_settings(text) == settings
}

test "the readers of a damaged save keep in step with Progress's defaults" {
  expect json.encode(Outline {}) == json.encode(Progress {})
  expect find_settings("") == Progress {}
}

// The other tests build their saves from moves, so this one holds the spelling that browsers have.
test "a save is spelled as it always was, and may leave out its stars and its marks switch" {
  all_moves = moves + [Move.ask_apprentice([5, 8])]
  written = `{"attempts":[[2,{"moves":[{"try_order":[5,6]},{"peek":7},{"accuse":[7,"MAX(boxes, 8)"]},"find_slip","give_up",{"ask_apprentice":[5,8]}],"stars":0}]],"shows_marks":true}`
  expect save_of([saved_case(2, moves: all_moves)]) == written

  var text: Text = written
  for field in [`,"stars":0`, `,"shows_marks":true`] {
    if each(false, true) { text = text.replace(field, "") }
  }

  found = read(text)
  expect not found.is_damaged and found.progress.shows_marks and found.progress.lost is none
  expect found.progress.attempts.get(2) is some(kept)
    and kept.moves == all_moves
    and kept.stars == 0
}

const three_stars = saved_case(1, stars: 3)

fn read_beside_case_1(entry: Str) -> Progress {
  found = read(save_of([three_stars, entry], shows_marks: false)).progress
  expect found.attempts.get(1)?.stars == 3 and not found.shows_marks
  found
}

test "a damaged case is named if its number still stands as a case's" {
  entry = each(
    `[3,null]`,
    `[3,{"moves":[{"try_order":[1,{}]}],"stars":2}]`,
    `[3,{"moves":[],"stars":"2"}]`,
    `[3,{"moves":[],"stirs":2}]`,
    `[3,{"moves":[],"stars":2,"stage":"last"}]`,
    `[3,{"moves":[{"peek":3],"stars":2}]`,
  )
  found = read_beside_case_1(entry)
  expect found.attempts.keys() == [1] and found.lost == some([3])
}

test "damage with no number of its own is reported without one" {
  entry = each(
    "null",
    `["x",{"moves":[],"stars":2}]`,
    `[0,7]`,
    `[1,7]`,
    `[1,{"moves":[],"stars":0}]`,
    `[4,42,{"moves":[],"stars":2}]`,
    `[0242,{"moves":[],"stars":2}]`,
    `[3,"try_order":[9,{"moves":[],"stirs":2}]`,
  )
  found = read_beside_case_1(entry)
  expect found.attempts.keys() == [1] and found.lost == some([])
}

test "a field that a later version added isn't damage" {
  found = read_beside_case_1(`[3,{"moves":[],"stars":2,"hints":1}]`)
  expect found.attempts.get(3)?.stars == 2 and found.lost is none
}

test "damage outside the cases costs none of them" {
  (name, marks) = each(("attempts", "7"), ("attemps", "true"))
  found = read("\{\"{name}\":[{three_stars}],\"shows_marks\":{marks}}").progress
  expect found.attempts.get(1)?.stars == 3 and found.shows_marks and found.lost == some([])
}

test "new damage adds to a notice that hasn't been dismissed" {
  entry = each(`[3,7]`, `[3,{"moves":[}]`)
  found = read(`{"attempts":[` + entry + `],"shows_marks":true,"lost":[3,5]}`).progress
  expect found.lost == some([3, 5])
}
