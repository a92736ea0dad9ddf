// Compares text as a reader would. What's pasted, or typed on a phone, often has characters that
// can't be seen, or that look just like others.
import unicode

// Ignores case, invisible characters, extra spaces, and the kind of space, dash or apostrophe.
pub fn key(text: Str) -> Text {
  var plain = ""
  for c in unicode.nfkc(text).chars {
    if unicode.is_default_ignorable(c) { continue }
    match c {
      '\u{2010}'..='\u{2015}' | '\u{2212}' => plain.add("-")
      '\u{2018}' | '\u{2019}' | '\u{2bc}' => plain.add("'")
      else => plain.push_char(c)
    }
  }

  unicode.name_key(unicode.words(plain).join(" "))
}
