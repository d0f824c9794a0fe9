// Two made-up families, with bills in two different layouts.
pub data Example { key title: Text, summary: Text, earlier: Text, later: Text }

const upgrade_earlier: Str = embed "examples/upgrade-earlier.txt"
const upgrade_later: Str = embed "examples/upgrade-later.txt"
const new_line_earlier: Str = embed "examples/new-line-earlier.txt"
const new_line_later: Str = embed "examples/new-line-later.txt"

pub const examples: List<Example> = [
  Example {
    title: "Two upgrades, one missing credit",
    summary: "Four phones, a lost trade-in and a trip abroad",
    earlier: upgrade_earlier,
    later: upgrade_later,
  },
  Example {
    title: "A new line and a late fee",
    summary: "Partial months, and a total that doesn't add up",
    earlier: new_line_earlier,
    later: new_line_later,
  },
]
