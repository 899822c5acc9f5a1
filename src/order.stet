// A player's order is the secret color that they need in each of their two sections.
import ../share/colors { Color }
import ../share/steel { Section }

pub type Wanted = Color where it is :straw | :brown | :purple | :blue

pub data Order { first: Wanted, second: Wanted }

// Each has one light color and one dark, so that nobody's work is much longer than another's.
pub const possible: List<Order> = [
  Order { first: :straw, second: :purple },
  Order { first: :straw, second: :blue },
  Order { first: :brown, second: :purple },
  Order { first: :brown, second: :blue },
  Order { first: :purple, second: :straw },
  Order { first: :purple, second: :brown },
  Order { first: :blue, second: :straw },
  Order { first: :blue, second: :brown },
]

// Each order is drawn by itself, so your own tells you nothing about anyone else's.
pub fn draw() -> Order { possible[Random.below(possible.size)] }

pub fn Order.points(self, sections: (Section, Section)) -> Int {
  // This is put in terms of the posted bands, which are what a player goes by.
  claim result == Int(is_in_band(sections.0, @first)) + Int(is_in_band(sections.1, @second))

  Int(sections.0.color() == @first) + Int(sections.1.color() == @second)
}

pub spec fn is_in_band(section: Section, wanted: Color) -> Bool {
  wanted.coolest <= section.heat < wanted.coolest + 3
}
