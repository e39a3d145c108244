import ./rules/game { Move }

// No small slip turns one of these numbers into another.
const numbers: List<Int> = [1, 22, 333, 4444]

const moves: List<Move> = [
  :try_order([1, 0]),
  :peek(3),
  :accuse(7, "MAX(boxes, 4)"),
  :find_slip,
  :give_up,
]

// Each case has other moves and stars, so that none can pass for another.
fn sound_save() -> Progress {
  attempts = Map.of([0, 1, 2, 3], at => {
    text = json.fill(`{"moves": ?, "stars": ?}`, moves[..at * 5 / 3], 3 - at)
    (numbers[at], json.try_decode<Attempt>(text) else panic("no attempt"))
  })

  Progress { attempts, shows_marks: false }
}

// Where one case's text starts and ends in the save's.
fn span_of(number: Int) -> (Size, Size) {
  sound = sound_save()
  entry = json.encode((number, sound.attempts.get(number) else panic("no case")))
  start = json.encode(sound).find_bytes(entry) else panic("no entry")
  (start, start + entry.size)
}

fn expect_others_kept(found: Progress, damaged: Int) {
  for number, kept in sound_save().attempts {
    if number != damaged { expect found.attempts.get(number) == kept }
  }

  expect not found.shows_marks
}

const scraps: List<Text> = [
  "[",
  "]",
  "\{",
  "}",
  ",",
  ":",
  "\"",
  "\\",
  "-",
  "9",
  "x",
  "é",
  " ",
  "null",
  "[1,\{}]",
  `"moves"`,
]

type Junk = List<u8> where it.size <= 4

test "whatever takes the place of some of one case's text, the others are kept" (
  pick: u8,
  place: u16,
  length: u8,
  junk: Junk,
) {
  number = numbers[Int(pick) % numbers.size]
  (start, end) = span_of(number)
  from = start + Int(place) % (end - start)
  to = min(from + length, end)
  text = json.encode(sound_save())
  put = junk.map(scrap => scraps[Int(scrap) % scraps.size]).join("")
  expect_others_kept(read("{text[..from]}{put}{text[to..]}"), number)
}

test "whichever character of a case is dropped or changed, the others are kept" {
  set_time_limit(120s)
  number = each(numbers)
  (start, end) = span_of(number)
  text = json.encode(sound_save())
  for at in start..end {
    for put in scraps + [""] {
      expect_others_kept(read("{text[..at]}{put}{text[at + 1..]}"), number)
    }
  }
}

test "a save that's cut short keeps every case that's whole" {
  sound = sound_save()
  text = json.encode(sound)
  for size in 0..text.size {
    whole = numbers.filter(number => span_of(number).1 <= size)
    found = read(text[..size])
    expect found.attempts.keys() == whole
    expect whole.all(number => found.attempts.get(number) == sound.attempts.get(number))
  }
}
