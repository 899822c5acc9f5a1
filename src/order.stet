// A player's order is the secret color that they need in each of their two sections.
import ../share/colors { Color }
import ../share/steel { Section }

pub type Wanted = Color where it is :straw | :brown | :purple | :blue

pub data Order { first: Wanted, second: Wanted }

// Each has one light color and one dark, so that nobody's work is much longer than another's.
pub const possible: List<Order> = [
  Order { first: :straw, second: :purple },
  Order { first: :straw, second: :blue },
  Order { first: :brown, second: :purple },
  Order { first: :brown, second: :blue },
  Order { first: :purple, second: :straw },
  Order { first: :purple, second: :brown },
  Order { first: :blue, second: :straw },
  Order { first: :blue, second: :brown },
]

// Each order is drawn by itself, so your own tells you nothing about anyone else's.
pub fn draw() -> Order { possible[Random.below(possible.size)] }

pub fn Order.points(self, sections: (Section, Section)) -> Int {
  // This is put in terms of the posted bands, which are what a player goes by.
  claim result == Int(is_in_band(sections.0, @first)) + Int(is_in_band(sections.1, @second))

  Int(sections.0.color() == @first) + Int(sections.1.color() == @second)
}

// Nerve breaks ties in a contest. It's earned by holding on before quenching.
pub fn Order.nerve(self, sections: (Section, Section)) -> Int {
  claim result == nerve_for(sections.0, @first) + nerve_for(sections.1, @second)

  // Nobody gains by overshooting, or loses by matching.
  claim 0 <= result <= 2 * @points(sections)

  heat_into(sections.0, @first) + heat_into(sections.1, @second)
}

fn heat_into(section: Section, wanted: Color) -> Int {
  if section.color() == wanted { section.heat - wanted.coolest } else { 0 }
}

// An exact match earns its heat above the bottom of its band, and a miss earns none.
pub spec fn nerve_for(section: Section, wanted: Color) -> Int {
  if is_in_band(section, wanted) { section.heat - wanted.coolest } else { 0 }
}

pub spec fn is_in_band(section: Section, wanted: Color) -> Bool {
  wanted.coolest <= section.heat < wanted.coolest + 3
}
