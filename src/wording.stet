// What `collect` says of the edits that it found, and of those that it refuses or passes over.
import ./compiler { Compiled }
import ./edits { Edit, Offer, Reason }
import ./model { Entry }
import ./replies { Warning }
import ./report { as_shown }
import ./sent { Field, Sent }

// A line for each edit, and then their count.
pub fn summary(compiled: Compiled, edits: [Edit]) -> Text {
  var text = ""
  for Edit { entry, number, workbooks } in edits {
    before = as_shown(compiled, entry, compiled.value(entry))
    after = as_shown(compiled, entry, number)
    text.add("{compiled.model.describe(entry)}: {before} -> {after} ({workbooks.join(", ")})\n")
  }

  text + "{edits.size.with_noun("edit", "edits")}\n"
}

pub fn warning(found: Warning, workbook: Str) -> Text {
  (at, why) = match found {
    :over_formula(cell) => (cell, "was typed over a formula")
    :stray(cell) => (cell, "is outside the input cells")
    :missing(sheet) => return "{workbook} has no {sheet.sheet} sheet to check for typed numbers"
  }

  "the number at {at.full_name()} in {workbook} {why}, and isn't collected"
}

pub fn refusal(compiled: Compiled, sent: Sent, reason: Reason) -> Text {
  match reason {
    :moved_label(at, label, workbook) =>
      "the label `{label}` isn't at {at.full_name()} in {workbook}; were rows sorted or inserted?"
    :empty_input(index, workbook) => empty_input(sent.fields[index], workbook)
    :no_number(index, entry, workbook) =>
      "{describe(compiled, sent.fields[index], entry)} has no number in {workbook}"
    :clash(index, entry, offers) => clash(compiled, sent.fields[index], entry, offers)
    :gone(index, offers) => gone(compiled, sent.fields[index], offers)
  }
}

fn empty_input(first: Field, workbook: Str) -> Text {
  "`{first.labels.input}` at {first.at.full_name()} is all empty in {workbook}; was a row inserted "
    + "or deleted? If you mean zero, type 0"
}

fn clash(compiled: Compiled, field: Field, entry: Entry?, offers: [Offer]) -> Text {
  var all = copy offers
  if entry is some(found) and compiled.value(found) != field.number {
    all.push(Offer { workbook: "the model", number: compiled.value(found) })
  }

  "{describe(compiled, field, entry)} has different new numbers: {listed(compiled, entry, all)}"
}

fn gone(compiled: Compiled, field: Field, offers: [Offer]) -> Text {
  "{describe(compiled, field, none)} is no longer an input's entry in the model, but has a new "
    + "number: {listed(compiled, none, offers)}"
}

// As in "hires[Apps, 2027-02] at Inputs!D6".
fn describe(compiled: Compiled, field: Field, entry: Entry?) -> Text {
  name = entry.map(found => compiled.model.describe(found)) else field.labels.text()
  "{name} at {field.at.full_name()}"
}

// As in "3 in apps.xlsx, 4 in sales.xlsx".
fn listed(compiled: Compiled, entry: Entry?, offers: [Offer]) -> Text {
  offers
    .map(offer => {
      number =
        entry.map(found => as_shown(compiled, found, offer.number)) else offer.number.exact_text()
      "{number} in {offer.workbook}"
    })
    .join(", ")
}
