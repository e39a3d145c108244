// The story of a case, and the customer's complaint.
import ../rules/casebook { CaseNumber }
import ../rules/puzzle { Puzzle }
import ../wording

pub fn title(number: CaseNumber) -> Text { casebook.story(number)?.title else "Another Complaint" }

pub view Brief(number: CaseNumber, hidden: Frozen<Puzzle>) {
  symptom = hidden.symptom()
  cell = hidden.sheet.cells[symptom.cell]

  <p class="tale">
    {casebook.story(number)?.tale else "Someone has been leaning on the keyboard again."}
  </p>
  <p class="complaint">
    "One order's {cell.name} came to "
    <b class="danger">{wording.amount(cell, symptom.got)}</b>
    " instead of "
    <b>{wording.amount(cell, symptom.wanted)}</b>
    ", and its slip is lost. One formula has a typo. Find it."
  </p>
}
