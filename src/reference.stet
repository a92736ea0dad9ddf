// Tells whether two references name the same verse. One that was listed twice would count twice.
import unicode
import ./spelling

// Keeps a reference's words, numbers and dashes, and drops its case, spacing and other punctuation.
pub fn key(reference: Str) -> Text {
  var spaced = "", was_digit = false
  for c in spelling.key(reference).chars {
    if c.is_digit() != was_digit { spaced.add(" ") }
    was_digit = c.is_digit()
    match c {
      '-' => spaced.add(" - ")
      _ if unicode.is_punctuation_or_symbol(c) => spaced.add(" ")
      else => spaced.push_char(c)
    }
  }

  spaced.words().list().join(" ")
}

expect key(each("John 3:16", " john 3.16", "JOHN3 : 16.")) == "john 3 16"
expect key("Psalm 23:1–2") == key("psalm 23:1 - 2")
expect key("John 1:11") != key("John 11:1")
expect key("John 3:16-18") != key("John 3:16,18")
expect key("1 John 4:8") != key("John 4:8")
