// What's saved in the browser, and how to read as much of it as can be read.
import json { Json }
import ../rules/attempt { Attempt }
import ../rules/bakery { SheetId }
import ../rules/casebook { CaseNumber }

// A damaged save's other fields are read by `Outline` and `find_settings`, so any change to a field
// or its default belongs in those too.
pub data Progress is Json {
  attempts: Map<Int, Attempt> = Map(),
  shows_marks: Bool = true,
  // This is some from when play is lost until the player dismisses the notice. It lists the lost
  // cases whose numbers were beyond doubt.
  lost: List<Int>? = none,
}

// The drawn cases on this sheet that have been played. Being saved is the only sign of that, since
// Play again in an old save left no moves, stars or stage.
pub fn Progress.surprises(self, sheet_id: SheetId) -> List<CaseNumber> {
  claim every number: CaseNumber {
    result.has(number)
      == (number >= 10 and @attempts.has(number) and casebook.sheet_id(number) == sheet_id)
  }

  claim every at in 1..result.size { result[at - 1] < result[at] }

  var found = List<CaseNumber>()
  for saved, _ in @attempts {
    invariant found.all_distinct(it => it) and every done in found { not _rest.has(done) }

    number = CaseNumber.of(saved) else continue
    if casebook.story(number) is none and casebook.sheet_id(number) == sheet_id {
      found.push(number)
    }
  }

  found.sorted()
}

pub data Recovered { progress: Progress, is_damaged: Bool }

pub fn read(text: Str) -> Recovered {
  progress = json.decode_saved<Progress>(text) catch _ { return read_case_by_case(text) }
  Recovered { progress, is_damaged: false }
}

// One case's text, such as [2,{"moves":[],"stars":0}]. It has a number only if that still stands
// where a case's does, since the notice mustn't name a case after some other number.
data Entry { text: Text, number: CaseNumber? }

// Each case is read by itself, so that damage to one can't cost another.
fn read_case_by_case(text: Str) -> Recovered {
  outline = decode<Outline>(text, ["attempts", "shows_marks"])
  var progress = outline?.settings() else find_settings(text), unread = List<Entry>()
  for entry in outline?.cases() else find_cases(text) {
    if decode<(Int, Attempt)>(entry.text, ["moves", "stars"]) is some((number, kept))
        and not progress.attempts.has(number) {
      progress.attempts[number] = kept
    } else {
      unread.push(entry)
    }
  }

  is_damaged = outline is none or not unread.is_empty()
  if is_damaged {
    var named = Set.of(progress.lost else [])
    for entry in unread {
      if entry.number is some(number) and not progress.attempts.has(number) { named.add(number) }
    }

    progress.lost = named.keys().sorted()
  }

  Recovered { progress, is_damaged }
}

// A Progress whose cases are still text. It has to keep the same fields and defaults, as a test
// checks, or damage to one case would cost a setting too.
data Outline is Json {
  attempts: List<json.RawJson> = [],
  shows_marks: Bool = true,
  lost: List<Int>? = none,
}

fn Outline.settings(self) -> Progress { Progress { shows_marks: @shows_marks, lost: @lost } }

fn Outline.cases(self) -> List<Entry> {
  @attempts.map(entry => Entry {
    text: entry.json(),
    number: json.try_decode<(CaseNumber, json.RawJson)>(entry.text())?.0,
  })
}

// An unknown name may be a later version's. But if one that's always written is missing too, it has
// been garbled, and its default would lose play without a word.
fn decode<T: Json + Owned>(text: Str, always_written: [Str]) -> T? {
  if always_written.all(name => text.contains(json.quote(name))) { return json.try_decode<T>(text) }
  json.decode_strict<T>(text) catch _ { return none }
}

// The rest is for a save that isn't even JSON, as when it's lost a bracket or been cut short.

// Nothing else that's saved has this in it, since a move is only saved if its formula can be read.
const case_opening = `{"moves"`

fn find_cases(text: Str) -> List<Entry> {
  parts = text.split_text(case_opening).list()
  var found = List<Entry>()
  for at in 1..parts.size {
    (before, rest) = parts[at - 1].cut_last('[')
    inside = rest else continue
    found.push(Entry {
      text: first_list("[{inside}{case_opening}{parts[at]}"),
      number: number_at_bracket(before, inside),
    })
  }

  found
}

// The last bracket before a case's moves may be an earlier move's, if the case has lost its own. A
// move's comes after a colon, and a case's has nothing but its number between it and the moves.
fn number_at_bracket(before: Str, inside: Str) -> CaseNumber? {
  if before.trim().bytes.last() is not some(',' | '[') { return none }
  json.try_decode<CaseNumber>(try inside.trim().strip_suffix(","))
}

fn find_settings(text: Str) -> Progress {
  Progress {
    shows_marks: not after_name(text, "shows_marks").starts_with("false"),
    lost: json.try_decode<List<Int>>(first_list(after_name(text, "lost"))),
  }
}

fn after_name(text: Str, name: Str) -> Str { text.cut_text("\"{name}\":").1?.trim() else "" }

// The text up to where its first square bracket is closed, or all of it if that never is.
fn first_list(text: Str) -> Str {
  var depth = 0
  for at, byte in text.bytes {
    if byte == '[' { depth += 1 }
    if byte != ']' { continue }
    depth -= 1
    if depth == 0 { return text[..at + 1] }
  }

  text
}
