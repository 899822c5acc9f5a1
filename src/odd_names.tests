// No name may change the direction of the text around it. screens_fit.tests tries long ones.
import test_tabs { css }
import server/scenarios
import ./main { play }
import ./screens { tour_workshop, waiting_for }

with scenarios, test_tabs

test "a name doesn't reverse the words after it" {
  play(() => {
    expect waiting_for("Di\u{202e}").texts(css(".bench h2")) == ["Di has the torch"]
  })
}

// Whether nothing in this text can change the direction of what's around it. Right-to-left letters
// would, unless they're between U+2068 and U+2069 with no end of a paragraph there.
fn keeps_its_direction(text: Str) -> Bool {
  var is_isolated = false
  for char in text.chars {
    match char {
      '\u{2068}' if not is_isolated => is_isolated = true
      '\u{2069}' if is_isolated => is_isolated = false
      '\u{202a}'..='\u{202e}' | '\u{2066}'..='\u{2069}' => return false
      '\u{1c}'..='\u{1e}' | '\u{85}' | '\u{2029}' if is_isolated => return false
      '\u{5d0}'..='\u{6ff}' | '\u{200f}' if not is_isolated => return false
      else => {}
    }
  }

  not is_isolated
}

test "no name changes the direction of the text around it, on any screen" {
  name = each(
    "Di\u{202e}",
    "\u{2069}\u{2067}Di\u{202b}",
    "Di\u{200f}",
    "\u{5e9}\u{5e8}\u{5d4}",
    "\u{639}\u{2069}\u{2029}\u{644}\u{85}\u{64a}",
  )

  play(() => tour_workshop(name, false, tab => {
    lines = tab.texts(css("h1, h2, h3, p, button, td, .list div, .owner, .moves li, .wide-only"))
    expect (lines + [tab.title()]).filter(line => not keeps_its_direction(line)) == []
  }))
}
