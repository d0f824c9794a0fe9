// What the family has decided about each change.
import ./comparison { Comparison }
import ./money { Cents }

pub table Mark | title: Str {
  expected     | "Expected"
  questionable | "Questionable"
}

// Marks are kept by the id of a change, or of the remainder.
pub type Marks = Map<Text, Mark>

pub const remainder_title = "Not explained by any line"

pub fn remainder_id(comparison: Comparison) -> Text { "remainder|{comparison.remainder}" }

pub data Part { id: Text, amount: Cents }

// Everything that can be marked. Together, the parts make up the difference between the bills.
pub fn parts_of(comparison: Comparison) -> List<Part> {
  claim result.sum(part => part.amount) == comparison.later.total - comparison.earlier.total

  var parts = comparison.changes.map(change => Part { id: change.id(), amount: change.amount() })
  if comparison.remainder != 0 {
    parts.push(Part { id: remainder_id(comparison), amount: comparison.remainder })
  }

  parts
}

// The parts that have a mark, or with none, those that are still to be marked.
pub fn marked(comparison: Comparison, marks: Marks, mark: Mark?) -> List<Part> {
  parts_of(comparison).filter(part => marks.get(part.id) == mark)
}
