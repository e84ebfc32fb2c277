// Each row has the ways to type one thing that a reader sees. No two rows are the same thing.
const signs: List<List<Text>> = [
  ["o", "O"],
  ["ô", "Ô", "o\u{302}", "o\u{200d}\u{302}"],
  ["'", "‘", "’"],
  ["\"", "“", "”"],
  ["o o", "O  o", "o\u{a0}o", "o \u{200b} o"],
  ["-"],
  ["‑"],
  ["`"],
  ["´"],
  ["ʼ"],
  ["′"],
  ["„"],
  ["«"],
]

// These are spaces and joiners with no width, a soft hyphen, direction marks, a variation selector,
// a tag and control characters.
const unseen: List<Text> = [
  "", "\u{200b}", "\u{200c}", "\u{2060}", "\u{feff}", "\u{ad}", "\u{200e}", "\u{200f}", "\u{61c}",
  "\u{202a}", "\u{2069}", "\u{fe0f}", "\u{e0041}", "\u{1}", "\u{7f}",
]

// Each byte picks from a list.
data Keystroke { sign: u8, way: u8, before: u8, after: u8 }

fn pick<T: Copy + Owned>(items: [T], choice: u8) -> T { items[choice % items.size] }

fn as_typed(name: [Keystroke]) -> Text {
  name
    .map(
      it => pick(unseen, it.before) + pick(pick(signs, it.sign), it.way) + pick(unseen, it.after)
    )
    .join("")
}

fn as_read(name: [Keystroke]) -> Text { name.map(it => copy pick(signs, it.sign)[0]).join("") }

test "a name is one customer however it's typed" (name: List<Keystroke>) {
  expect key(as_typed(name)) == key(as_read(name))
}

test "names that differ by a sign that can be seen are two customers" (
  before: List<Keystroke>,
  one: Keystroke,
  other: Keystroke?,
  after: List<Keystroke>,
) {
  first = before + [one] + after
  second = if other is some(it) { before + [it] + after } else { before + after }
  expect (key(as_typed(first)) == key(as_typed(second))) == (as_read(first) == as_read(second))
}
