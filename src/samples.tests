// Helpers and a small list for the tests.
import ./evidence { Evidence }
import ./scrap { Mark }
import ./shipment { Grams, Shipment }
import ./tracking { Digit, Tracking }

// Their numbers are RB123456785GB, RB123456737GB, RB123456745GB and RB123456768GB.
pub fn four_shipments() -> List<Shipment> {
  [
    parcel(8, "ANNA HALL", "1 MILL LANE", 1000),
    parcel(3, "ANNA HILL", "7 MILL LANE", 1200),
    parcel(4, "BEN COLE", "1 MILL LANE", 5000),
    parcel(6, "BEN COLES", "1 MILL ROAD", 5010),
  ]
}

fn parcel(last_digit: Digit, name: Str, street: Str, weight: Grams) -> Shipment {
  number = Tracking(['R', 'B'], [1, 2, 3, 4, 5, 6, 7, last_digit], ['G', 'B'])
  Shipment { tracking: number, name, street, town: "5062 MARLBY", weight }
}

pub fn evidence_of(
  number: Str = "*",
  name: Str = "*",
  street: Str = "*",
  town: Str = "*",
  weight: Grams? = none,
) -> Evidence {
  Evidence { scraps: [marks_of(number), marks_of(name), marks_of(street), marks_of(town)], weight }
}

// Reads marks as a clerk types them.
pub fn marks_of(typed: Str) -> List<Mark> {
  var marks = List<Mark>()
  for key in typed.bytes {
    if key == '~' and marks.pop() is some(:certain(seen)) {
      marks.push(:doubtful(seen))
    } else {
      marks.push(if key == '?' { :unreadable } else if key == '*' { :gap } else { :certain(key) })
    }
  }

  marks
}

pub type Damage = intact | smudged | misread | torn_off

// Damages a line's characters in turn, repeating `damage` as needed.
pub fn damaged(line: [u8], damage: [Damage], offset: Size) -> List<Mark> {
  var marks = List<Mark>()
  for at, printed in line {
    marks.push(match damage[(offset + at) % damage.size] {
      :intact => :certain(printed)
      :smudged => :unreadable
      :misread =>
        :doubtful(if printed == '8' { 'B' } else if printed == 'O' { '0' } else { printed })
      :torn_off => :gap
    })
  }

  marks
}
