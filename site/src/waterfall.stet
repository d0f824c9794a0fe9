// Lays the changes, or each person's part of them, end to end, so that the last one stops at the
// difference between the bills.
import ./bill { whole_account }
import ./comparison { Comparison }
import ./marks { remainder_id, remainder_title }
import ./money { Cents, dollars }
import ./people { People }
import ./shares { shares_of, unshared }
import ./story { phone_of, tell }

pub data Step {
  key id: Text,
  title: Text,
  owner: Text = "",
  note: Text = "",
  start: Cents = 0,
  amount: Cents,
  // How much of the amount comes every month. It's drawn solid, and the rest is drawn striped.
  lasting: Cents = 0,
}

pub fn Step.end(self) -> Cents { @start + @amount }

pub fn steps_of(comparison: Comparison, people: People) -> List<Step> {
  claim result.sum(step => step.amount) == comparison.later.total - comparison.earlier.total

  var steps = comparison.changes.map(change => {
    amount = change.amount()
    lasting = change.lasting().clamp(min(0, amount), max(0, amount))
    Step {
      id: change.id(),
      title: tell(change, people).title,
      owner: people.name(phone_of(change)),
      amount,
      lasting,
    }
  })

  if comparison.remainder != 0 {
    steps.push(Step {
      id: remainder_id(comparison),
      title: remainder_title,
      amount: comparison.remainder,
    })
  }

  end_to_end(steps)
}

// What isn't anyone's comes after the people, so that their bars still add up.
pub fn steps_by_person(comparison: Comparison, people: People) -> List<Step> {
  claim result.sum(step => step.amount) == comparison.later.total - comparison.earlier.total

  (earlier, later) = (comparison.earlier, comparison.later)
  everyone = shares_of(earlier.charges, later.charges).map(share => Step {
    id: share.phone,
    title: people.name(share.phone),
    note: "pays {dollars(share.after)} this month",
    amount: share.rise(),
  })

  end_to_end(
    everyone
      + nobodys(people.name(whole_account), unshared(earlier.charges), unshared(later.charges))
      + nobodys(remainder_title, earlier.unitemized(), later.unitemized())
  )
}

fn nobodys(title: Str, before: Cents, after: Cents) -> List<Step> {
  if before == 0 and after == 0 { return [] }
  [
    Step {
      id: "nobody's|{title}",
      title,
      note: "not shared, {dollars(after)} this month",
      amount: after - before,
    },
  ]
}

fn end_to_end(take steps: List<Step>) -> List<Step> {
  for at in 1..steps.size { steps[at].start = steps[at - 1].end() }
  steps
}

// The range that the chart has to show, which always includes zero.
pub data Scale { low: Cents, high: Cents } where low < high

pub fn scale_for(steps: [Step]) -> Scale {
  ends = steps.map(step => step.end())
  low = min(0, ends.min() else 0)
  Scale { low, high: max(low + 1, max(0, ends.max() else 0)) }
}

// A bar's left edge and its width, as percentages of the chart.
pub fn Scale.bar(self, from: Cents, to: Cents) -> (F64, F64) {
  percent_per_cent = 100.0 / F64(@high - @low)
  (F64(min(from, to) - @low) * percent_per_cent, F64((to - from).abs()) * percent_per_cent)
}
