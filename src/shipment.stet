// A shipment on the day's list, and the lines that its label carried.
import ./tracking { Tracking }

pub type Grams = Int where it >= 1

type Kilograms = Decimal(3)

// The lines are printed in ASCII capitals. `width` is the most characters that one has.
pub table Line | title: Str | width: Size {
  tracking     | "Tracking" | 13
  name         | "Name"     | 15
  street       | "Street"   | 16
  town         | "Town"     | 14
}

pub data Shipment { tracking: Tracking, name: Text, street: Text, town: Text, weight: Grams }

pub fn Shipment.printed(self, line: Line) -> [u8] {
  // The claims about candidates read a label through this, so they'd share a mix-up of its lines.
  claim if line is :tracking { result == @tracking.printed[..] }
  claim if line is :name { result == @name.bytes }
  claim if line is :street { result == @street.bytes }
  claim if line is :town { result == @town.bytes }

  match line {
    :tracking => @tracking.printed[..]
    :name => @name.bytes
    :street => @street.bytes
    :town => @town.bytes
  }
}

pub fn longest_line(shipments: [Shipment]) -> Size {
  claim every listed in shipments {
    every line: Line { listed.printed(line).size <= result }
  }

  var longest: Size = 0
  for listed in shipments {
    for line in Line.all { longest = max(longest, listed.printed(line).size) }
  }

  longest
}

pub spec fn numbers_differ(shipments: [Shipment]) -> Bool {
  shipments.all_distinct(listed => listed.tracking)
}

// A position in a line, from 0.
pub data Spot { line: Line, position: Size }

// Past the end of a line, the label is as blank as it is between words.
pub fn Shipment.character_at(self, spot: Spot) -> u8 {
  spec printed = @printed(spot.line)
  claim result == if spot.position < printed.size { printed[spot.position] } else { ' ' }

  @printed(spot.line).get(spot.position) else ' '
}

// Reads a weight in kilograms, to the gram.
pub fn parse_weight(text: Str) -> Grams? { Grams.of((try Kilograms.read(text)).units) }

pub fn weight_text(weight: Grams) -> Text { Kilograms.units(weight).text() }

expect parse_weight("1.25") == 1250 and parse_weight(".5") == 500 and parse_weight("2.") == 2000
expect parse_weight(each("", ".", "0", "-1", "1.2.3", "1.2345", "99999999999999999999")) is none
expect weight_text(1050) == "1.050"
