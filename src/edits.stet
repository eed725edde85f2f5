// Merges the returned workbooks' changes with each other, and with the model's own.
import ./address { Address }
import ./compiler { Compiled }
import ./matching { entries_in }
import ./model { Entry }
import ./number { Number }
import ./replies { Reply }
import ./sent { Sent }

pub data Edit { entry: Entry, number: Number, workbooks: List<Text> }

// A new number for a cell.
pub data Offer { workbook: Text, number: Number }

// Something that the planner has to settle. `index` is a cell's in `Sent.fields`, and `entry` is
// the one that its labels name, if the model still has it.
pub type Reason =
  | moved_label(at: Address, label: Text, workbook: Text)
  | empty_input(index: Size, workbook: Text)
  | no_number(index: Size, entry: Entry?, workbook: Text)
  | clash(index: Size, entry: Entry?, offers: List<Offer>)
  | gone(index: Size, offers: List<Offer>)

pub data Refused { reasons: List<Reason> }

type Verdict = skipped | accepted(Number) | clashes | gone

// Whether the model will have this number, because it's an edit or it has it already.
spec fn is_kept(compiled: Compiled, edits: [Edit], named: Entry?, number: Number) -> Bool {
  entry = named else return false
  compiled.number_of(entry) == number
    or any change in edits { change.entry == entry and change.number == number }
}

spec fn all_have_a_number(replies: [Reply], index: Size) -> Bool {
  every reply in replies {
    reply.change_to(index) is none | some(:number(_)) and not reply.has_empty_input_at(index)
  }
}

// Returns the edits in the order of the sent cells, or fails with every reason to refuse them.
pub fn merge(compiled: Compiled, sent: Sent, replies: [Reply]) -> List<Edit> {
  spec named = entries_in(compiled.model, sent)

  // Rule 8 in NOTES.md: no change is lost silently.
  claim if succeeds {
    every reply in replies { reply.inputs is :changed(_) }
  }

  claim if succeeds {
    every index in 0..sent.fields.size { all_have_a_number(replies, index) }
  }

  claim if succeeds {
    every index in 0..sent.fields.size {
      every reply in replies {
        if reply.change_to(index) is some(:number(number)) {
          is_kept(compiled, result, named[index], number)
        }
      }
    }
  }

  // No edit is made up, and none undoes a change that the model has had since it was sent.
  claim if succeeds {
    every change in result {
      any index, field in sent.fields {
        named[index] == change.entry
          and compiled.number_of(change.entry) == field.number
          and any reply in replies { reply.change_to(index) == :number(change.number) }
      }
    }
  }

  var edits = List<Edit>(), reasons = replies.filter_map(reply => moved_label(reply))
  entries = entries_in(compiled.model, sent)
  for index, field in sent.fields {
    invariant if reasons.is_empty() {
      every done in 0..index {
        every reply in replies {
          if reply.change_to(done) is some(:number(number)) {
            is_kept(compiled, edits, named[done], number)
          }
        }
      }
    }

    entry = entries[index]
    reasons.append(missing_numbers(replies, index, entry))
    offers = offers_for(replies, index)
    current = current_number(compiled, entry)
    match judge(field.number, current, offers) {
      :skipped => {}
      :accepted(number) => edits.push(Edit {
        entry: entry else panic("an edit is only accepted for an entry"),
        number,
        workbooks: offers.map(offer => offer.workbook),
      })
      :clashes => reasons.push(:clash(index, entry, offers))
      :gone => reasons.push(:gone(index, offers))
    }
  }

  if not reasons.is_empty() { fail Refused { reasons } }
  edits
}

fn moved_label(reply: Reply) -> Reason? {
  :moved(at, label) = reply.inputs else return none
  :moved_label(at, label, reply.name)
}

// A reason for each workbook that has no number in this cell.
fn missing_numbers(replies: [Reply], index: Size, entry: Entry?) -> List<Reason> {
  claim if result.is_empty() { all_have_a_number(replies, index) }

  var reasons = List<Reason>()
  for reply in replies {
    if reply.has_empty_input_at(index) { reasons.push(:empty_input(index, reply.name)) }
    if reply.change_to(index) is some(:no_number) {
      reasons.push(:no_number(index, entry, reply.name))
    }
  }

  reasons
}

fn offers_for(replies: [Reply], index: Size) -> List<Offer> {
  claim every offer in result {
    any reply in replies { reply.change_to(index) == :number(offer.number) }
  }

  claim every reply in replies {
    if reply.change_to(index) is some(:number(number)) {
      any offer in result { offer.number == number }
    }
  }

  var offers = List<Offer>()
  for reply in replies {
    if reply.change_to(index) is some(:number(number)) {
      offers.push(Offer { workbook: reply.name, number })
    }
  }

  offers
}

fn current_number(compiled: Compiled, entry: Entry?) -> Number? { compiled.value(try entry) }

// `current` is the model's number, if it still has the entry.
fn judge(sent: Number, current: Number?, offers: [Offer]) -> Verdict {
  claim (result is :skipped) == every offer in offers { current == offer.number }
  claim every number: Number {
    (result == :accepted(number))
      == (current == sent
        and number != sent
        and not offers.is_empty()
        and every offer in offers { offer.number == number })
  }

  first = offers.first() else return :skipped
  if current is none { return :gone }
  if offers.any(offer => offer.number != first.number) { return :clashes }
  if current == first.number { return :skipped }
  if current == sent { :accepted(first.number) } else { :clashes }
}

// The order of the workbooks never changes what becomes of a cell.
pub proof fn order_is_ignored(sent: Number, current: Number?, offers: [Offer], shuffled: [Offer]) {
  require is_permutation(offers, shuffled)
  claim judge(sent, current, offers) == judge(sent, current, shuffled)
}
