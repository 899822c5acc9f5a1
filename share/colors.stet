// The colors that steel passes through as it heats, and the posted bands that they follow.

pub type Heat = Int where 0 <= it

// Each band runs from its `coolest` heat up to the next band. A band that can be wanted is four
// wide, so a section at the very bottom of one survives a direct torch, and no other does.
pub table Color | label: Str | coolest: Int {
  bare          | "Bare"     | 0
  straw         | "Straw"    | 3
  brown         | "Brown"    | 7
  purple        | "Purple"   | 11
  blue          | "Blue"     | 15
  gray          | "Gray"     | 19
}

// Gray has no upper limit.
pub table Color.hottest(self) -> Int? {
  :bare   => 2
  :straw  => 6
  :brown  => 10
  :purple => 14
  :blue   => 18
  :gray   => none
}

// The band as it's posted, such as "3–6".
pub fn Color.band(self) -> Text {
  if @hottest() is some(hottest) { "{@coolest}–{hottest}" } else { "{@coolest}+" }
}

pub fn color_at(heat: Heat) -> Color {
  // A heat has a color just when it's in that color's posted band.
  claim every color: Color {
    (result == color) == (color.coolest <= heat and heat <= (color.hottest() else heat))
  }

  match heat {
    0..=2 => :bare
    3..=6 => :straw
    7..=10 => :brown
    11..=14 => :purple
    15..=18 => :blue
    else => :gray
  }
}

// More heat never brings back an earlier color.
pub proof fn colors_only_advance(cooler: Heat, hotter: Heat) {
  claim if cooler <= hotter { Int(color_at(cooler)) <= Int(color_at(hotter)) }
}
