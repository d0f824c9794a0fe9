// The lines that most tests' bills are made of.
pub const november = "Billing period Nov 8 - Dec 7, 2026"
pub const december = "Billing period Dec 8, 2026 - Jan 7, 2027"
pub const january = "Billing period Jan 8 - Feb 7, 2027"
pub const february = "Billing period Feb 8 - Mar 7, 2027"

pub const dana = "Dana 555-010-4417"
pub const start = "Unlimited Start $45.00"
pub const plus = "Unlimited Plus $65.00"

// A change from Start to Plus on Dec 20, which leaves $27.58 owed for 19 days.
pub const new_plan = "Unlimited Plus Dec 20 - Jan 7 $39.84"

// December's lines for that change on Nov 20, which leave $27.00 owed for 18 days. The second has
// dates on its whole month too.
pub const upgrade = "Unlimited Plus Nov 20 - Dec 7 $39.00\n{plus}"

pub const dated_upgrade =
  "Unlimited Plus Nov 20 - Dec 7 $39.00\nUnlimited Plus Dec 8 - Jan 7 $65.00"
