// Which spellings count as one name.
import unicode

// Names that read the same have one key, whatever keyboard or document they came from. A space
// counts only between two digits, where it makes two numbers of them.
pub fn name_key(name: Str) -> Text {
  var key = "", follows_digit = false, follows_space = false
  for c in unicode.name_key(name).chars {
    if unicode.is_default_ignorable(c) { continue }
    if not c.is_space() {
      if follows_digit and follows_space and c.is_digit() { key.push(' ') }
      key.push_char(plain_form(c))
      follows_digit = c.is_digit()
    }

    follows_space = c.is_space()
  }

  key
}

// Whether there's nothing in a name to be seen.
pub fn is_no_name(name: Str) -> Bool { name_key(name).is_empty() }

// Phones and word processors put curly quotes, primes and long dashes in place of these three.
fn plain_form(c: Char) -> Char {
  match c {
    '‘' | '’' | '\u{2032}' => '\''
    '“' | '”' | '\u{2033}' => '"'
    '\u{2010}'..='\u{2015}' | '−' => '-'
    else => c
  }
}
