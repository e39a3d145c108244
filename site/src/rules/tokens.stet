// The words and signs that a formula is typed in. A typo changes exactly one of them.
import scan
import ./expression { Comparison, Operator }
import ./numbers { Whole }

pub table Function | word: Str {
  choose           | "IF"
  min              | "MIN"
  max              | "MAX"
  round_up         | "ROUNDUP"
  round_down       | "ROUNDDOWN"
  round            | "ROUND"
}

pub table Mark | symbol: Str {
  open         | "("
  close        | ")"
  comma        | ","
  slash        | "/"
}

pub type Token =
  | number(Whole)
  | name(Text)
  | function(Function)
  | operator(Operator)
  | comparison(Comparison)
  | mark(Mark)

// Says why some text isn't a formula, in words for the player.
pub data Unreadable { reason: Text }

const digits = ascii_set_where(c => c is '0'..='9')
const letters = ascii_set_where(c => c is 'a'..='z' | 'A'..='Z' | '_')

pub fn Token.text(self) -> Text {
  match self {
    :number(number) => "{number}"
    :name(name) => name
    :function(function) => function.word
    :operator(operator) => operator.symbol
    :comparison(comparison) => comparison.symbol
    :mark(mark) => mark.symbol
  }
}

// Whether a tidily written formula has a space before the token at this position.
pub fn has_space_before(tokens: [Token], position: Size) -> Bool {
  if position == 0 { return false }
  if tokens[position - 1] is :function(_) | :mark(:open) { return false }
  tokens[position] is not :mark(:close) | :mark(:comma)
}

pub fn write(tokens: [Token]) -> Text {
  var text = ""
  for position, token in tokens {
    if has_space_before(tokens, position) { text.add(" ") }
    text.add(token.text())
  }

  text
}

// Spaces and capitals don't matter, and nor does a spreadsheet's leading "=".
pub fn read(text: Str) -> List<Token> {
  var input = scan.new(text), tokens = List<Token>()
  if skip_spaces(edit input) == '=' { _ = input.eat("=") }
  while skip_spaces(edit input) is not none { tokens.push(read_token(edit input)) }
  tokens
}

// Gives the character after them. The scanner's own skipping only knows ASCII's spaces.
fn skip_spaces(edit input: scan.Scanner) -> Char? {
  _ = input.eat_chars_while(c => c.is_space())
  input.peek()
}

fn read_token(edit input: scan.Scanner) -> Token {
  number = input.eat_while(digits)
  if not number.is_empty() { return number_token(number) }
  word = input.eat_while(letters)
  if not word.is_empty() { return word_token(word) }

  for operator in Operator.all {
    if input.eat(operator.symbol) { return :operator(operator) }
  }

  // The table lists ">=" before ">", so the longer sign is tried first.
  for comparison in Comparison.all {
    if input.eat(comparison.symbol) { return :comparison(comparison) }
  }

  for mark in Mark.all {
    if input.eat(mark.symbol) { return :mark(mark) }
  }

  stray = input.peek() else panic("a token was read at the end of the text")
  if stray == '.' {
    fail Unreadable { reason: "The sheet only has whole numbers." }
  }

  fail Unreadable { reason: "A formula can't have “{stray}” in it." }
}

fn number_token(text: Str) -> Token {
  if text.to_int() is some(number) and Whole.of(number) is some(whole) { return :number(whole) }
  fail Unreadable { reason: "That number is too large for the sheet." }
}

fn word_token(word: Str) -> Token {
  match Function.all.first_where(function => word.equals_no_case_ascii(function.word)) {
    some(function) => :function(function)
    none => :name(word.lower_ascii())
  }
}
