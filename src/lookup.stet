// How names and phones are compared, when the desk looks for a customer.
import unicode

// A search by phone needs this many digits, so the index can file a phone under its last ones.
pub const fewest_digits = 4

// The index files a name under this many bytes from the start of each word.
pub const initial_bytes = 2

pub fn digits_of(phone: Str?) -> Text {
  var digits = ""
  for byte in (phone else "").bytes {
    if byte.is_digit() { digits.push(byte) }
  }

  digits
}

// The whole name, and what follows each space or hyphen in it.
pub fn from_each_word(name: Str) -> List<Str> {
  var parts: List<Str> = [name]
  for index, byte in name.bytes {
    if byte is ' ' | '-' { parts.push(name[index + 1..]) }
  }

  parts
}

// What a search asks for. `name` is a `unicode.name_key`, and either may be empty.
pub data Filter { name: Text, digits: Text }

pub fn Filter.matches(self, name: Str, phone: Str?) -> Bool {
  digits_of(phone).ends_with(@digits)
    and from_each_word(unicode.name_key(name)).any(part => part.starts_with(@name))
}
