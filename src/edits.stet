// Merges the returned workbooks' changes with each other, and with the model's own.
import ./compiler { Compiled }
import ./model { Entry }
import ./number { Number }
import ./replies { Reply }
import ./report { as_shown }
import ./sent { Field, Sent }

pub data Edit { entry: Entry, number: Number, workbooks: List<Text> }

// A line for each thing that the planner has to settle.
pub data Refused { reasons: List<Text> }

// A new number for a cell.
type Offer { workbook: Text, number: Number }

type Verdict = skipped | accepted(Number) | clashes | gone

// Returns the edits in the order of the sent cells, or fails with every reason to refuse them.
pub fn merge(compiled: Compiled, sent: Sent, replies: [Reply]) -> List<Edit> {
  var edits = List<Edit>(), reasons = replies.filter_map(reply => moved_label(reply))
  entries = sent.entries_in(compiled.model)
  for index, field in sent.fields {
    entry = entries[index]
    for reply in replies {
      if reply.change_to(index) is some(:no_number) {
        reasons.push("{describe(compiled, field, entry)} has no number in {reply.name}")
      }
    }

    offers = offers_for(replies, index)
    current = current_number(compiled, entry)
    match judge(field.number, current, offers) {
      :skipped => {}
      :accepted(number) => edits.push(Edit {
        entry: entry else panic("an edit is only accepted for an entry"),
        number,
        workbooks: offers.map(offer => offer.workbook),
      })
      :clashes => reasons.push(clash(compiled, field, entry, offers))
      :gone => reasons.push(gone(compiled, field, offers))
    }
  }

  if not reasons.is_empty() { fail Refused { reasons } }
  edits
}

fn offers_for(replies: [Reply], field: Size) -> List<Offer> {
  var offers = List<Offer>()
  for reply in replies {
    if reply.change_to(field) is some(:number(number)) {
      offers.push(Offer { workbook: reply.name, number })
    }
  }

  offers
}

fn current_number(compiled: Compiled, entry: Entry?) -> Number? { compiled.value(try entry) }

// `current` is the model's number, if it still has the entry.
fn judge(sent: Number, current: Number?, offers: [Offer]) -> Verdict {
  first = offers.first() else return :skipped
  if current is none { return :gone }
  if offers.any(offer => offer.number != first.number) { return :clashes }
  if current == first.number { return :skipped }
  if current == sent { :accepted(first.number) } else { :clashes }
}

fn moved_label(reply: Reply) -> Text? {
  :moved(at, label) = reply.inputs else return none
  "the label `{label}` isn't at {at.full_name()} in {reply.name}; were rows sorted or inserted?"
}

fn clash(compiled: Compiled, field: Field, entry: Entry?, offers: [Offer]) -> Text {
  var all = copy offers
  if current_number(compiled, entry) is some(number) and number != field.number {
    all.push(Offer { workbook: "the model", number })
  }

  "{describe(compiled, field, entry)} has different new numbers: {listed(compiled, entry, all)}"
}

fn gone(compiled: Compiled, field: Field, offers: [Offer]) -> Text {
  "{describe(compiled, field, none)} is no longer an input's entry in the model, but has a new "
    + "number: {listed(compiled, none, offers)}"
}

// As in "hires[Apps, 2027-02] at Inputs!D6".
fn describe(compiled: Compiled, field: Field, entry: Entry?) -> Text {
  name = entry.map(found => compiled.model.describe(found)) else field.labels.text()
  "{name} at {field.at.full_name()}"
}

// As in "3 in apps.xlsx, 4 in sales.xlsx".
fn listed(compiled: Compiled, entry: Entry?, offers: [Offer]) -> Text {
  offers
    .map(offer => {
      number =
        entry.map(found => as_shown(compiled, found, offer.number)) else offer.number.exact_text()
      "{number} in {offer.workbook}"
    })
    .join(", ")
}

// A line for each edit, and then their count.
pub fn summary(compiled: Compiled, edits: [Edit]) -> Text {
  var text = ""
  for Edit { entry, number, workbooks } in edits {
    before = as_shown(compiled, entry, compiled.value(entry))
    after = as_shown(compiled, entry, number)
    text.add("{compiled.model.describe(entry)}: {before} -> {after} ({workbooks.join(", ")})\n")
  }

  text + "{edits.size.with_noun("edit", "edits")}\n"
}
