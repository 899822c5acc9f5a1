// The colors that steel passes through as it heats, and the posted bands that they follow.

pub type Heat = Int where 0 <= it

// Each band runs from its `coolest` heat up to the next band. The bands are three wide, so a
// direct torch always moves a section on by exactly one color, and no match is safe until it's
// quenched.
pub table Color | label: Str | coolest: Int {
  bare          | "Bare"     | 0
  straw         | "Straw"    | 3
  brown         | "Brown"    | 6
  purple        | "Purple"   | 9
  blue          | "Blue"     | 12
  gray          | "Gray"     | 15
}

// Gray has no upper limit.
pub table Color.hottest(self) -> Int? {
  :bare   => 2
  :straw  => 5
  :brown  => 8
  :purple => 11
  :blue   => 14
  :gray   => none
}

// The band as it's posted, such as "3–5".
pub fn Color.band(self) -> Text {
  if @hottest() is some(hottest) { "{@coolest}–{hottest}" } else { "{@coolest}+" }
}

pub fn color_at(heat: Heat) -> Color {
  // A heat has a color just when it's in that color's posted band.
  claim every color: Color {
    (result == color) == (color.coolest <= heat and heat <= (color.hottest() else heat))
  }

  match heat {
    0..=2 => :bare
    3..=5 => :straw
    6..=8 => :brown
    9..=11 => :purple
    12..=14 => :blue
    else => :gray
  }
}

// More heat never brings back an earlier color.
pub proof fn colors_only_advance(cooler: Heat, hotter: Heat) {
  claim if cooler <= hotter { Int(color_at(cooler)) <= Int(color_at(hotter)) }
}
