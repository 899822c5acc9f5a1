// How a name is written on the page.

// Returns a label such as "Bo (2)".
pub fn numbered(name: Str, number: Int) -> Text { "{name} ({number})" }

// Takes "Bo (2)" apart into "Bo" and " (2)". The second part is empty if there's no number.
pub fn split_number(label: Str) -> (Str, Str) {
  (name, rest) = label.cut_last_text(" (")
  is_numbered = rest?.strip_suffix(")")?.parse_digits(10) is not none
  if is_numbered { (name, label[name.size..]) } else { (label, "") }
}

expect split_number(numbered("Bo (2)", 13)) == ("Bo (2)", " (13)")
expect split_number(each("", "Bo", "Bo (the elder)", "Bo (2) Peep", "Bo ()")).1 == ""
