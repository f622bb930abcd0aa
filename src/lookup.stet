// How names and phones are compared, when the desk looks for a customer.
import unicode

// A search by phone needs this many digits, so the index can file a phone under its last ones.
pub const fewest_digits = 4

pub fn digits_of(phone: Str?) -> Text {
  var digits = ""
  for byte in (phone else "").bytes {
    if byte.is_digit() { digits.push(byte) }
  }

  digits
}

// Two customers have the same name if it has the same key. That ignores case, the accents of Latin
// letters, the kind of apostrophe, and how words are spaced.
pub fn name_key(name: Str) -> Text {
  // A search for one letter may work out everyone's key, so most names take this shortcut.
  if name.is_ascii() { return unicode.words(name.lower_ascii()).join(" ") }

  var key = "", is_after_latin = false
  for char in unicode.nfd(unicode.name_key(name)).chars {
    if is_after_latin and unicode.category(char) == :nonspacing_mark { continue }
    is_after_latin = unicode.script(char) == :latin
    key.push_char(plain_form(char))
  }

  unicode.words(unicode.nfc(key)).join(" ")
}

// Unicode doesn't split these into a plain character and an accent.
fn plain_form(char: Char) -> Char {
  match char {
    '’' => '\''
    'ı' => 'i'
    'đ' => 'd'
    'ħ' => 'h'
    'ł' => 'l'
    'ø' => 'o'
    'ŧ' => 't'
    else => char
  }
}

// The whole name, and what follows each space or hyphen in it.
pub fn from_each_word(name: Str) -> List<Str> {
  var parts: List<Str> = [name]
  for index, byte in name.bytes {
    if byte is ' ' | '-' { parts.push(name[index + 1..]) }
  }

  parts
}

// What a search asks for. Either part may be empty.
pub type Filter { pub readonly name: Text, pub readonly digits: Text }

pub fn Filter.new(name: Str, phone: Str?) -> Filter {
  Filter { name: name_key(name), digits: digits_of(phone) }
}

pub fn Filter.matches(self, names: [Text], phones: [Text?]) -> Bool {
  phones.any(phone => digits_of(phone).ends_with(@digits))
    and names.any(name => from_each_word(name_key(name)).any(part => part.starts_with(@name)))
}
