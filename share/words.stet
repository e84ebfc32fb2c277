// Wording that the server's messages and the page share.

// As in "A, B and C".
pub fn listed(items: [Text]) -> Text {
  if items.size <= 2 { return items.join(" and ") }
  last = items.size - 1
  "{items[..last].join(", ")} and {items[last]}"
}

expect listed(["A"]) == "A" and listed(["A", "B"]) == "A and B"
expect listed(["A", "B", "C", "D"]) == "A, B, C and D"

// As in "Orders 1001 and 1002".
pub fn name_orders(numbers: [Int]) -> Text {
  noun = if numbers.size == 1 { "Order" } else { "Orders" }
  "{noun} {listed(numbers.map(number => "{number}"))}"
}

expect name_orders([1001]) == "Order 1001" and name_orders([1001, 1002]) == "Orders 1001 and 1002"

pub fn retired(model_code: Str) -> Text { "{model_code} has been retired, so it can't be ordered." }

pub const cut_short = "The line is too busy to try every date, so another may work."
