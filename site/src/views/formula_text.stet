import ../rules/formula { Formula }
import ../rules/tokens

// Draws a formula, with a mark on the token at each position in `marked`.
pub view FormulaText(shown: Formula, marked: [Size] = []) {
  <code>
    for position, token in shown.tokens key position {
      if tokens.has_space_before(shown.tokens, position) { " " }
      if marked.has(position) {
        <mark>{token.text()}</mark>
      } else {
        <span class.function={token is :function(_)}>{token.text()}</span>
      }
    }
  </code>
}
