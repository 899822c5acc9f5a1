// The code that lets someone into a workshop. It's short enough to read out on a call.

// This leaves out the characters that look like others, such as O and 0.
const alphabet = "ABCDEFGHJKMNPQRSTUVWXYZ23456789"

// Returns a code such as "K7QM-2X9D", which is one of about 850 billion.
pub fn draw() -> Text {
  var letters = ""
  for _ in 0..8 { letters.push(alphabet[Random.below(alphabet.size)]) }
  tidy(letters)
}

// Puts what someone typed in the form that's saved, whatever its case, spaces and punctuation. A
// whole invitation link works too.
pub fn tidy(typed: Str) -> Text {
  path = typed.cut('#').0.cut('?').0
  letters = path.split('/').list().map(letters_of).last_where(it => not it.is_empty()) else ""
  front = letters.first_bytes(4)
  "{front}-{letters[front.size..]}"
}

fn letters_of(text: Str) -> Text {
  var letters = ""
  for byte in text.upper_ascii().bytes {
    if byte is 'A'..='Z' | '0'..='9' { letters.push(byte) }
  }

  letters
}

expect tidy(each("K7QM-2X9D", "k7qm2x9d", " k7qm 2x9d\n")) == "K7QM-2X9D"
expect tidy("https://app.example/join/K7QM-2X9D") == "K7QM-2X9D"
expect tidy("") == "-" and tidy("aéé") == "A-"
