// Reads a formula. The grammar has no bare division, so every division states its rounding.
//
//     sum     = product { ("+" | "-") product }
//     product = factor { "*" factor }
//     factor  = number | name | "(" sum ")"
//             | (MIN | MAX) "(" sum "," sum ")"
//             | (ROUND | ROUNDUP | ROUNDDOWN) "(" product "/" number ")"
//             | IF "(" sum comparison sum "," sum "," sum ")"
import ./expression { Expression }
import ./numbers { Divisor, Rounding }
import ./tokens { Function, Mark, Token, Unreadable }

// This limit also keeps the parser's recursion shallow.
const most_tokens = 100

const division_help = "Write a division as ROUNDUP(a / 2), ROUNDDOWN(a / 2) or ROUND((a + b) / 2)."

pub type Formula { pub readonly tokens: List<Token>, pub readonly expression: Expression }

// `names` has the cells that the formula may use, in the sheet's order.
pub fn read(text: Str, names: [Text]) -> Formula { from_tokens(tokens.read(text), names) }

pub fn from_tokens(typed: [Token], names: [Text]) -> Formula {
  if typed.size > most_tokens { fail Unreadable { reason: "That formula is too long." } }
  var parser = Parser { tokens: typed, names }
  whole = parser.sum()
  if parser.peek() is not none { fail parser.complaint("+, - or *") }
  Formula { tokens: typed, expression: whole }
}

pub fn Formula.text(self) -> Text { tokens.write(@tokens) }

type Parser { tokens: [Token], names: [Text], position: Size = 0 }
  claim @position <= @tokens.size

// Reading ends because each call either has fewer tokens left, or is lower down in the grammar.
spec fn Parser.left(self) -> Int { @tokens.size - @position }

fn Parser.peek(self) -> Token? { @tokens.get(@position) }

fn Parser.complaint(self, wanted: Str) -> Unreadable {
  reason: Text = match @peek() {
    none => "The formula stops where it needs {wanted}."
    some(:mark(:slash)) => division_help
    some(token) => "There's “{token.text()}” where the formula needs {wanted}."
  }

  Unreadable { reason }
}

fn Parser.eat(edit self, token: Token) -> Bool {
  if @peek() != token { return false }
  @position += 1
  true
}

fn Parser.pass(edit self, mark: Mark) {
  if not @eat(:mark(mark)) { fail @complaint("“{mark.symbol}”") }
}

fn Parser.sum(edit self) -> Expression fails Unreadable {
  claim @left() <= old @left()
  decreases (@left(), 2)

  var total = @product()
  while @peek() is some(:operator(operator)) {
    decreases @left()

    @position += 1
    total = :arithmetic(total, operator, @product())
  }

  total
}

fn Parser.product(edit self) -> Expression fails Unreadable {
  claim @left() <= old @left()
  decreases (@left(), 1)

  var total = @factor()
  while @eat(:operator(:times)) {
    decreases @left()

    total = :arithmetic(total, :times, @factor())
  }

  total
}

fn Parser.factor(edit self) -> Expression fails Unreadable {
  claim @left() <= old @left()
  decreases (@left(), 0)

  if @eat(:mark(:open)) { return @sum_before(:close) }

  match @peek() {
    some(:number(number)) => {
      @position += 1
      :number(number)
    }
    some(:name(name)) => {
      @position += 1
      :cell(@names.find(name)
        else fail Unreadable { reason: "No cell to the left of this one is called “{name}”." })
    }
    some(:function(function)) => {
      @position += 1
      @pass(:open)
      @arguments(function)
    }
    else => fail @complaint("a number or a name")
  }
}

fn Parser.sum_before(edit self, mark: Mark) -> Expression fails Unreadable {
  claim @left() <= old @left()
  decreases (@left(), 3)

  found = @sum()
  @pass(mark)
  found
}

fn Parser.arguments(edit self, function: Function) -> Expression fails Unreadable {
  claim @left() <= old @left()
  decreases (@left(), 5)

  match function {
    :choose => @choice()
    :min => :smaller(@sum_before(:comma), @sum_before(:close))
    :max => :larger(@sum_before(:comma), @sum_before(:close))
    :round_up => @quotient(:up)
    :round_down => @quotient(:down)
    :round => @quotient(:nearest)
  }
}

fn Parser.choice(edit self) -> Expression fails Unreadable {
  claim @left() <= old @left()
  decreases (@left(), 4)

  left = @sum()
  some(:comparison(comparison)) = @peek() else fail @complaint("a comparison such as >=")
  @position += 1
  :choice(left, comparison, @sum_before(:comma), @sum_before(:comma), @sum_before(:close))
}

fn Parser.quotient(edit self, rounding: Rounding) -> Expression fails Unreadable {
  claim @left() <= old @left()
  decreases (@left(), 4)

  amount = @product()
  if not @eat(:mark(:slash)) { fail Unreadable { reason: division_help } }
  some(:number(number)) = @peek() else fail @complaint("a number to divide by")
  divisor = Divisor.of(number) else fail Unreadable { reason: "The sheet can't divide by zero." }
  @position += 1
  @pass(:close)
  :quotient(amount, divisor, rounding)
}
