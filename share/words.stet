// Wording that the server's messages and the page share.

// As in "A, B and C".
pub fn listed(items: [Text]) -> Text {
  if items.size <= 2 { return items.join(" and ") }
  last = items.size - 1
  "{items[..last].join(", ")} and {items[last]}"
}

expect listed(["A"]) == "A" and listed(["A", "B"]) == "A and B"
expect listed(["A", "B", "C", "D"]) == "A, B, C and D"

pub fn retired(model_code: Str) -> Text { "{model_code} has been retired, so it can't be ordered." }

pub const cut_short = "The line is too busy to try every date, so another may work."
