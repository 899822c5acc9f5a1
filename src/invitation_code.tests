const separators: List<Text> = [" ", "\n", "-", ".", "–", "‑", "\u{a0}", "\u{200b}", "\u{3000}"]
const link_endings: List<Text> = ["", "/", "?from=chat", "/?next=/a/b", "#top", " "]

test "only a code's letters matter, whatever is put between them" (changes: [(u8, Bool)]) {
  code = draw()
  var typed = ""
  for i, letter in code.replace("-", "").bytes {
    (pick, is_lower) = changes.get(i) else (0, false)
    typed.add(separators.get(pick % 16) else "")
    typed.add(if is_lower { "{Char(letter)}".lower_ascii() } else { "{Char(letter)}" })
  }

  expect tidy(typed) == code
  for ending in link_endings {
    expect tidy("https://app.example/join/{typed}{ending}") == code
  }
}

test "one wrong, missing or extra letter makes it another code" {
  expect tidy(each("K7QM-2X9E", "K7QM-2X9", "K7QM-2X9DD", "7QM-2X9D")) != "K7QM-2X9D"
}
