// Comparing the names that people type or paste.
import unicode

// Whether two names read the same. Case and spaces don't count, and nor do the unseen marks and the
// other forms of letters that come with pasted text. Accents do, but I, İ, ı and i are one letter.
pub fn is_same_name(first: Str, second: Str) -> Bool { as_read(first) == as_read(second) }

// This is equal just for names that are the same, for comparing many.
pub fn as_read(name: Str) -> Text {
  var seen = ""
  for c in name.chars {
    if not unicode.is_default_ignorable(c) { seen.push_char(c) }
  }

  // In lower case, İ is an i with a second dot.
  key = unicode.name_key(unicode.words(unicode.nfkc(seen)).join(""))
  unicode.nfd(key).replace("ı", "i").replace("i\u{307}", "i")
}
