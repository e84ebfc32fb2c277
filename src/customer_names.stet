// Telling whether two typed names are one customer's.
import unicode

// Two customers are the same if their names have the same key. This isn't `unicode.name_key`, which
// would take Weiß for Weiss.
pub fn key(name: Str) -> Text {
  var seen = ""
  for c in name.chars {
    if not is_unseen(c) { seen.push_char(straightened(c)) }
  }

  unicode.words(unicode.fold_simple(unicode.nfd(seen))).join(" ")
}

// A tab or a line break is a control character too, but it shows as a space.
fn is_unseen(c: Char) -> Bool {
  unicode.is_default_ignorable(c) or (unicode.category(c) is :control and not c.is_space())
}

// A phone curls quotes as they're typed.
table straightened(c: Char) -> Char {
  '‘' or '’' => '\''
  '“' or '”' => '"'
  else       => c
}

test "case and the amount of space make no difference" {
  typed = each(" hôtel  WEIß ", "HÔTEL WEIẞ", "\tHôtel\u{a0}Weiß\u{a0}", "Ho\u{302}tel Weiß")
  expect key(typed) == key("Hôtel Weiß")
}

test "anything else does" {
  typed = each("HôtelWeiß", "Hô tel Weiß", "Hotel Weiß", "Hôtel Weiss", "Hôtel Weiß.", "Hôtel")
  expect key(typed) != key("Hôtel Weiß")
}
