// How a name is written on the page.

// What's between these two has a direction of its own, which doesn't affect the text outside.
const isolate = "\u{2068}"
const end_isolate = "\u{2069}"

// Returns a name in a form that can go in any sentence without turning the other words around.
// Markup could do that too, but not in a question or a title.
pub fn shown(typed: Str) -> Text {
  var name = "", needs_isolating = false
  for char in typed.chars {
    match char {
      // These set a direction, or would end the isolation early.
      '\u{202a}'..='\u{202e}' | '\u{2066}'..='\u{2069}' => {}
      '\n' | '\r' | '\u{1c}'..='\u{1e}' | '\u{85}' | '\u{2029}' => name.push(' ')
      else => name.push_char(char)
    }

    if is_right_to_left(char) { needs_isolating = true }
  }

  if needs_isolating { "{isolate}{name}{end_isolate}" } else { name }
}

// These are the blocks that Unicode keeps for such scripts, and the right-to-left mark.
fn is_right_to_left(char: Char) -> Bool {
  char is '\u{590}'..='\u{8ff}' | '\u{200f}' | '\u{fb1d}'..='\u{fdff}' | '\u{fe70}'..='\u{fefe}'
    | '\u{10800}'..='\u{10fff}' | '\u{1e800}'..='\u{1efff}'
}

expect shown("Zoë O'Hara 李") == "Zoë O'Hara 李"
expect shown("\u{5e9}\u{5e8}\u{5d4}\u{202e}") == "\u{2068}\u{5e9}\u{5e8}\u{5d4}\u{2069}"

// Returns a label such as "Bo (2)".
pub fn numbered(name: Str, number: Int) -> Text { "{name} ({number})" }

// Takes "Bo (2)" apart into "Bo" and " (2)". The second part is empty if there's no number.
pub fn split_number(label: Str) -> (Str, Str) {
  (name, rest) = label.cut_last_text(" (")
  is_numbered = rest?.strip_suffix(")")?.parse_digits(10) is not none
  if is_numbered { (name, label[name.size..]) } else { (label, "") }
}

expect split_number(numbered("Bo (2)", 13)) == ("Bo (2)", " (13)")
expect split_number(each("", "Bo", "Bo (the elder)", "Bo (2) Peep", "Bo ()")).1 == ""

// The name alone, without its number or what `shown` put around it.
pub fn bare(label: Str) -> Str {
  split_number(label).0.trim_prefix(isolate).trim_suffix(end_isolate)
}

expect bare(numbered(shown("\u{5e9}\u{5e8}\u{5d4}"), 2)) == "\u{5e9}\u{5e8}\u{5d4}"
