// The code that lets someone into a workshop. It's short enough to read out on a call.

// This leaves out the characters that look like others, such as O and 0.
const alphabet = "ABCDEFGHJKMNPQRSTUVWXYZ23456789"

// Returns a code such as "K7QM-2X9D", which is one of about 850 billion.
pub fn draw() -> Text {
  var letters = ""
  for _ in 0..8 { letters.push(alphabet[Random.below(alphabet.size)]) }
  tidy(letters)
}

// Puts what someone typed in the form that's saved, whatever its case, spaces and hyphens. A
// whole invitation link works too.
pub fn tidy(typed: Str) -> Text {
  code = typed.cut_last('/').1 else typed
  letters = code.trim().upper_ascii().replace("-", "").replace(" ", "")
  front = letters.first_bytes(4)
  "{front}-{letters[front.size..]}"
}

expect tidy(each("K7QM-2X9D", "k7qm2x9d", " k7qm 2x9d\n")) == "K7QM-2X9D"
expect tidy("https://app.example/join/K7QM-2X9D") == "K7QM-2X9D"
expect tidy("") == "-" and tidy("aéé") == "Aé-é"
