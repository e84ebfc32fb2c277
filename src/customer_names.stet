// Telling whether two typed names are one customer's.
import unicode

// Two customers are the same if their names have the same key. This isn't `unicode.name_key`, which
// would take Weiß for Weiss.
pub fn key(name: Str) -> Text {
  unicode.words(unicode.fold_simple(unicode.nfd(name))).join(" ")
}

test "case and the amount of space make no difference" {
  typed = each(" hôtel  WEIß ", "HÔTEL WEIẞ", "\tHôtel\u{a0}Weiß\u{a0}", "Ho\u{302}tel Weiß")
  expect key(typed) == key("Hôtel Weiß")
}

test "anything else does" {
  typed = each("HôtelWeiß", "Hô tel Weiß", "Hotel Weiß", "Hôtel Weiss", "Hôtel Weiß.", "Hôtel")
  expect key(typed) != key("Hôtel Weiß")
}
