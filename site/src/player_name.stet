// A name in a table of scores, where your own stands out.

pub view PlayerName(name: Str, is_you: Bool) {
  if is_you { <strong>"{name} (you)"</strong> } else { "{name}" }
}
